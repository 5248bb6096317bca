// Every test of stray presses is here, with those of the quick presses that have to go on working.
// presses.stet gives the rule. They come in three groups: presses on a week, presses on a button,
// and sweeps that try both with each menu and list open in turn.
import test_tabs { BoundingBox, BrowserTab, css, open_tab, wait }
import ./page_helpers {
  Press, book_job, cell, fri, job_starts, load, open_booked, open_on_touch_screen, open_with,
  press_at, saved, show_plan, slots_drawn, spare_list, thu, with_booked, worst_wait,
}
import ./rules/samples { trio }

with test_tabs

// Presses on a week. A stray stroke would allow downtime that no team has agreed to.

test "a double click on a menu's item doesn't paint the hour beneath it" {
  tab = open_tab("/")
  tab.resize(1440, 900)
  tab.click("More for orders-main")
  tab.double_click("Clear the week")
  expect slots_drawn(tab, 1, "untouchable").size == 168
}

test "a click that closes a menu paints nothing, and the next one does" {
  tab = open_tab("/")
  for (menu, slot) in [("File", fri + 10), ("More for orders-main", fri + 12)] {
    tab.click(menu)
    press_at(tab, tab.bounding_box(cell(2, slot)), :click)
    expect tab.count(css("[aria-expanded=true]")) == 0
    expect not slots_drawn(tab, 2, "free").has(slot)
    press_at(tab, tab.bounding_box(cell(2, slot)), :click)
    expect slots_drawn(tab, 2, "free").has(slot)
  }
}

// Each of these goes away at its first click, and may leave a week under the pointer.
const vanishing: List<List<Text>> = [
  ["More for orders-dr", "Clear the week"],
  ["More for orders-dr", "Make it the main server"],
  ["More for orders-dr", "Remove"],
  ["More for orders-dr", "Rename…", "Cancel"],
  ["More for orders-dr", "Rename…", "Save"],
  ["File", "Save as a file"],
  ["File", "Start an empty cluster"],
  ["File", "Load the example"],
]

test "a double click on whatever covers a week saves just what a single click does" {
  set_time_limit(3m)
  (once, twice) = (open_tab("/"), open_tab("/", browser: "other"))
  steps = vanishing[each(0..vanishing.size)]
  for tab in [once, twice] {
    // This is low enough for a form's buttons to lie over the weeks.
    tab.resize(1440, 400)
    for step in steps[..steps.size - 1] { tab.click(step) }
  }

  once.click(steps[steps.size - 1])
  twice.double_click(steps[steps.size - 1])
  expect saved(twice) == saved(once)
}

test "a double click on a week paints its hour, and a click can be followed by a drag" {
  tab = open_tab("/")
  tab.double_click(cell(3, fri + 3))
  tab.click(cell(3, fri + 10))
  tab.drag(cell(3, fri + 10), cell(3, fri + 11))
  expect slots_drawn(tab, 3, "free").filter(slot => slot / 24 == fri / 24)
    == [fri + 3, fri + 10, fri + 11]
}

test "a double tap on a menu's item doesn't paint the hour beneath it, and a later tap does" {
  set_time_limit(3m)
  tab = open_on_touch_screen(390, 844)
  tab.tap("More for orders-main")
  item = tab.bounding_box("Clear the week")
  press_at(tab, item, :tap)
  press_at(tab, item, :tap)
  expect slots_drawn(tab, 1, "free").is_empty() and slots_drawn(tab, 3, "free").size == 14
  wait(1s)
  press_at(tab, item, :tap)
  expect slots_drawn(tab, 1, "free").is_empty() and slots_drawn(tab, 3, "free").size == 15
}

// Taps on the orders-main week until just short of half a second has passed, and once after that.
fn expect_half_a_second_of_no_paint(tab: BrowserTab) {
  before = saved(tab)
  for pause in [0ms, 490ms] {
    wait(pause)
    tab.tap(cell(1, fri + 10))
    expect saved(tab) == before
  }

  wait(20ms)
  tab.tap(cell(1, fri + 10))
  expect tab.count(css("#hour-1-{fri + 10}.free")) == 1
}

// These don't lie over a week unless the page has been scrolled, or the screen is small.
const other_closings: List<List<Text>> = [
  ["File", "File"],
  ["Help", "Close"],
  ["Add a standby", "Cancel"],
  ["Change the patch", "Save"],
  ["Edit Repartition", "Save"],
  ["Edit Audit", "Cancel"],
  ["Remove Audit", "File", "Load the example", "Replace it"],
]

test "whichever tap closes a menu or a form, no tap paints for half a second" {
  set_time_limit(3m)
  tab = open_on_touch_screen(390, 844)
  closings = vanishing + other_closings
  for step in closings[each(0..closings.size)] {
    wait(1s)
    tab.tap(step)
  }

  expect_half_a_second_of_no_paint(tab)
}

test "no tap paints for half a second after a slow tap outside a menu has closed it" {
  set_time_limit(3m)
  tab = open_on_touch_screen(1440, 900)
  outside = tab.bounding_box(cell(2, fri + 3))
  tab.tap(each("File", "More for orders-main"))
  wait(1s)
  page = tab.bounding_box(css(".page"))
  tab.finger_down(css(".page"), outside.x + 5.0 - page.x, outside.y + 5.0 - page.y)
  wait(300ms)
  tab.finger_up()
  expect saved(tab) is none
  expect_half_a_second_of_no_paint(tab)
}

// A phone draws its own lists and keyboard, and doesn't tell the page of the taps on them.
test "no tap paints for half a second after a choice closes a list, or the keyboard's Go a form" {
  set_time_limit(3m)
  tab = open_on_touch_screen(390, 844)
  tab.type(spare_list, "2")
  expect_half_a_second_of_no_paint(tab)
  tab.tap("Undo")
  tab.tap("Edit Audit")
  wait(1s)
  tab.press_in("Name", "enter")
  expect_half_a_second_of_no_paint(tab)
}

test "a second tap paints nothing if it slips into the next hour, but a drag does" {
  set_time_limit(3m)
  tab = open_on_touch_screen(390, 844)
  hour = cell(3, fri + 10)
  width = tab.bounding_box(hour).width
  for step in ["File", "File"] { tab.tap(step) }
  tab.finger_down(hour, width - 2.0, 5.0)
  tab.finger_move(hour, width + 2.0, 5.0)
  tab.finger_up()
  expect saved(tab) is none

  tab.finger_down(hour, width / 2.0, 5.0)
  tab.finger_move(hour, width * 1.5, 5.0)
  tab.finger_up()
  expect slots_drawn(tab, 3, "free").filter(slot => slot / 24 == fri / 24) == [fri + 10, fri + 11]
}

test "quick taps from one hour to the next paint them all" {
  set_time_limit(3m)
  tab = open_on_touch_screen(390, 844)
  for slot in fri + 10..fri + 13 { tab.tap(cell(3, slot)) }
  expect slots_drawn(tab, 3, "free").filter(slot => slot / 24 == fri / 24)
    == [fri + 10, fri + 11, fri + 12]
}

fn press(tab: BrowserTab, target: Str, is_tap: Bool) {
  if is_tap { tab.tap(target) } else { tab.click(target) }
}

test "a click or a tap that closes a drop-down list paints nothing, and a later one does" {
  set_time_limit(3m)
  (tab, is_tap) = (open_on_touch_screen(1440, 900), each(false, true))
  press(tab, spare_list, is_tap)
  for (label, wait_text) in [
    ("Reduced service only", "14 d 23 h "),
    ("Free for downtime", "9 d 1 h "),
  ] {
    wait(1s)
    press(tab, cell(1, thu + 2), is_tap)
    expect tab.name_of(cell(1, thu + 2)) == "Thu 02:00–03:00: {label}"
    expect worst_wait(tab).starts_with(wait_text)
  }
}

test "a click that closes a list paints nothing, however it was opened and however soon it comes" {
  set_time_limit(3m)
  tab = open_on_touch_screen(1440, 900)
  match each(0..3) {
    0 => tab.click(spare_list)
    1 => {
      tab.press_in(spare_list, "space")
      wait(1s)
    }
    else => {
      // This press slides off the list before it's let go, so the list gets no click.
      tab.point_at(spare_list, 5.0, 5.0)
      tab.pointer_down()
      wait(200ms)
      tab.point_at(spare_list, 5.0, -10.0)
      tab.pointer_up()
    }
  }

  tab.click(cell(1, thu + 2))
  expect saved(tab) is none
  tab.click(cell(1, thu + 15))
  expect saved(tab) is not none
}

test "a list that has already been closed doesn't cost a click" {
  set_time_limit(3m)
  tab = open_on_touch_screen(1440, 900)
  tab.click(spare_list)
  wait(1s)
  match each(0..3) {
    0 => tab.press("escape")
    1 => tab.press("enter")
    else => tab.click(spare_list)
  }

  wait(200ms)
  tab.click(cell(1, thu + 2))
  expect saved(tab) is not none
}

// Presses on a button that changes the workspace.

test "a button that paints ignores a tap or a click that was meant for a menu or a form" {
  set_time_limit(3m)
  button = each(
    "Paint it in",
    "Paint in Thu 05:00–06:00 on orders-main",
    "Paint in the hours for Repartition on orders-reports",
  )
  tab = open_on_touch_screen(1440, 900)
  tab.click("File")
  tab.click(button)
  expect saved(tab) is none
  for step in ["Change the patch", "Cancel", button] { tab.tap(step) }
  expect saved(tab) is none
  if each(true, false) {
    tab.press_in(button, "enter")
  } else {
    wait(510ms)
    tab.tap(button)
  }

  expect saved(tab) is not none
}

test "a double click on “Paint it in” paints one hour, and not the next advice too" {
  tab = open_tab("/")
  tab.double_click("Paint it in")
  tab.click("Undo")
  expect tab.is_disabled("Undo")
}

test "the click that closes a menu books nothing and cancels nothing" {
  tab = open_with(trio())
  tab.resize(1440, 2400)
  book_job(tab, "A")
  show_plan(tab, "B")
  before = job_starts(tab)
  tab.click("File")
  tab.click(each("Book this plan", "Cancel the booking of A"))
  expect job_starts(tab) == before
}

test "a click that closes the chart's list paints, books, puts off and cancels nothing" {
  set_time_limit(3m)

  // The simulated browser has no lists to open, and a touch screen takes the test to Chromium.
  tab = open_on_touch_screen(1440, 2400)
  book_job(tab, "Swap disks", hours_ahead: 168)
  tab.click("Now")
  before = saved(tab)
  button = each(
    "Paint it in",
    "Book this plan",
    "Put off a week: Swap disks",
    "Cancel the booking of Swap disks",
  )
  tab.click("Work to chart")
  wait(1s)
  tab.click(button)
  expect saved(tab) == before
  wait(1s)
  tab.click(button)
  expect saved(tab) != before
}

test "a click or a double click that closes a menu puts nothing off, even after one that did" {
  tab = open_booked(["A"])
  tab.resize(1440, 2400)
  tab.click("Put off a week: A")
  tab.click("File")
  if each(true, false) {
    tab.click("Put off a week: A")
  } else {
    tab.double_click("Put off a week: A")
  }

  expect job_starts(tab)[0] == "Booked Sat 13 Mar 00:00"
}

test "a double click on “Put off a week” is two weeks, and two steps for Undo" {
  tab = open_booked(["A"])
  tab.resize(1440, 900)
  tab.double_click("Put off a week: A")
  expect job_starts(tab)[0] == "Booked Sat 20 Mar 00:00"
  tab.click("Undo")
  expect job_starts(tab)[0] == "Booked Sat 13 Mar 00:00"
}

test "a second tap that was meant for a form removes nothing, and a later one does" {
  set_time_limit(3m)
  tab = open_on_touch_screen(390, 844)
  load(tab, with_booked(["A"]))
  for step in ["Edit A", "Save"] { tab.tap(step) }
  wait(450ms)
  tab.tap("Remove A")
  expect job_starts(tab)[0] == "Booked Sat 6 Mar 00:00"
  wait(1s)
  tab.tap("Remove A")
  expect job_starts(tab) == ["Sat 6 Mar 00:00", "Sat 6 Mar 00:00"]
}

test "a click that closes the File menu removes nothing, and a later one or a key does" {
  set_time_limit(3m)
  tab = open_tab("/")
  tab.resize(1440, 2400)
  remove = each("Remove Audit", "Remove Swap disks")
  tab.click("File")
  tab.click(remove)
  expect tab.is_visible(remove) and saved(tab) is none
  if each(true, false) { tab.click(remove) } else { tab.press_in(remove, "enter") }
  expect not tab.is_visible(remove)
}

test "a double click on Remove removes one freeze, and not the one that takes its place" {
  tab = open_tab("/")
  tab.double_click("Remove Product launch")
  expect tab.texts(css("#freezes b")) == ["Audit"]
  expect worst_wait(tab) == "7 d 23 h if it arrives Sat 6 Mar 05:00"
}

test "a double click on Undo or Redo is two steps" {
  tab = open_tab("/")
  for freeze in ["Audit", "Product launch"] { tab.click("Remove {freeze}") }
  tab.double_click("Undo")
  expect tab.count(css("#freezes .row-buttons")) == 2
  tab.double_click("Redo")
  expect tab.count(css("#freezes .row-buttons")) == 0
}

test "a click that closes a menu doesn't work “Start your own”, and the next one does" {
  tab = open_on_touch_screen(1440, 900)
  for step in ["File", "Start your own"] { tab.click(step) }
  expect saved(tab) is none
  tab.click("Start your own")
  expect saved(tab) is not none
}

// Sweeps. The last one tries every button, so it finds a new one that has no check.

// The whole page shows, with a booking, and a plan that would replace it.
fn open_in_full() -> BrowserTab {
  tab = open_on_touch_screen(1440, 2400)
  book_job(tab, "Swap disks", hours_ahead: 168)
  tab.click("Now")
  wait(20s)
  tab
}

fn menus_and_lists(tab: BrowserTab) -> List<BoundingBox> {
  [tab.bounding_box("File"), tab.bounding_box("More for orders-dr")]
    + tab.bounding_boxes(css("select"))
}

test "no press that closes a menu or a list changes anything, wherever it lands" {
  set_time_limit(3m)
  (tab, press) = (open_in_full(), each(Press.all))
  before = saved(tab)
  targets = [
    cell(1, thu + 2),
    "Paint it in",
    "Book this plan",
    "Put off a week: Swap disks",
    "Cancel the booking of Swap disks",
  ]
  for opener in menus_and_lists(tab) {
    for target in targets {
      press_at(tab, opener, if press is :tap | :swipe { :tap } else { :click })
      wait(1s)
      press_at(tab, tab.bounding_box(target), press)
      expect saved(tab) == before

      // A swipe leaves a server's menu open.
      tab.press("escape")
      wait(1s)
    }
  }

  // With nothing open, the same press does paint.
  press_at(tab, tab.bounding_box(targets[0]), press)
  expect saved(tab) != before
}

test "no button on the page changes anything for a press that closes a list" {
  set_time_limit(5m)
  (tab, press) = (open_in_full(), each(Press.click, Press.double_click))

  // This leaves something to redo, as well as to undo.
  for step in ["Remove Audit", "Undo"] { tab.press_in(step, "enter") }
  wait(20s)
  before = saved(tab)
  buttons = css(".top-bar button, main button")
  for at in 0..tab.bounding_boxes(buttons).size {
    tab.click("Work to chart")
    press_at(tab, tab.bounding_boxes(buttons)[at], press)
    expect saved(tab) == before

    // It may have opened a form, or a menu that a double click has taken the keys from.
    tab.press("escape")
    wait(1s)
    press_at(tab, tab.bounding_box(css("h1")), :click)
  }
}
