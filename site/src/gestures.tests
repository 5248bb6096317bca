// One gesture does one thing. A stray stroke would allow downtime that no team has agreed to.
import test_tabs { BoundingBox, BrowserTab, css, open_blank_tab, open_tab, wait }
import ./steps { cell, fri, slots_drawn }

with test_tabs

test "a double click on a menu's item doesn't paint the hour beneath it" {
  tab = open_tab("/")
  tab.resize(1440, 900)
  tab.click("More for orders-main")
  tab.double_click("Clear the week")
  expect slots_drawn(tab, 1, "untouchable").size == 168
}

test "a click that closes a menu paints nothing, and the next one does" {
  tab = open_tab("/")
  for (menu, slot) in [("File", fri + 10), ("More for orders-main", fri + 12)] {
    tab.click(menu)
    click_at(tab, cell(2, slot))
    expect tab.count(css("[aria-expanded=true]")) == 0
    expect not slots_drawn(tab, 2, "free").has(slot)
    click_at(tab, cell(2, slot))
    expect slots_drawn(tab, 2, "free").has(slot)
  }
}

// Clicks where the target is, whatever gets the click.
fn click_at(tab: BrowserTab, target: Str) {
  (box, page) = (tab.bounding_box(target), tab.bounding_box(css(".page")))
  tab.point_at(css(".page"), box.x - page.x + 5.0, box.y - page.y + 5.0)
  tab.pointer_down()
  tab.pointer_up()
}

// Each of these goes away at its first click, and may leave a week under the pointer.
const vanishing: List<List<Text>> = [
  ["More for orders-dr", "Clear the week"],
  ["More for orders-dr", "Make it the main server"],
  ["More for orders-dr", "Remove"],
  ["More for orders-dr", "Rename…", "Cancel"],
  ["More for orders-dr", "Rename…", "Save"],
  ["File", "Save as a file"],
  ["File", "Start an empty cluster"],
  ["File", "Load the example"],
]

test "a double click on whatever covers a week saves just what a single click does" {
  set_time_limit(3m)
  (once, twice) = (open_tab("/"), open_tab("/", browser: "other"))
  steps = vanishing[each(0..vanishing.size)]
  for tab in [once, twice] {
    // This is low enough for a form's buttons to lie over the weeks.
    tab.resize(1440, 400)
    for step in steps[..steps.size - 1] { tab.click(step) }
  }

  once.click(steps[steps.size - 1])
  twice.double_click(steps[steps.size - 1])
  expect twice.stored(:unsent, "workspace") == once.stored(:unsent, "workspace")
}

test "a double click on a week paints its hour, and a click can be followed by a drag" {
  tab = open_tab("/")
  tab.double_click(cell(3, fri + 3))
  tab.click(cell(3, fri + 10))
  tab.drag(cell(3, fri + 10), cell(3, fri + 11))
  expect slots_drawn(tab, 3, "free").filter(slot => slot / 24 == fri / 24)
    == [fri + 3, fri + 10, fri + 11]
}

fn open_on_touch_screen(width: Int, height: Int) -> BrowserTab {
  tab = open_blank_tab()
  tab.add_touch_screen()
  tab.resize(width, height)
  tab.visit("/")
  tab
}

// Taps the middle of a box, whatever is there by now.
fn tap_at(tab: BrowserTab, box: BoundingBox) {
  page = tab.bounding_box(css(".page"))
  tab.finger_down(css(".page"), box.x + box.width / 2.0 - page.x, box.y + box.height / 2.0 - page.y)
  tab.finger_up()
}

test "a double tap on a menu's item doesn't paint the hour beneath it, and a later tap does" {
  tab = open_on_touch_screen(390, 844)
  tab.tap("More for orders-main")
  item = tab.bounding_box("Clear the week")
  tap_at(tab, item)
  tap_at(tab, item)
  expect slots_drawn(tab, 1, "free").is_empty() and slots_drawn(tab, 3, "free").size == 14
  wait(1s)
  tap_at(tab, item)
  expect slots_drawn(tab, 1, "free").is_empty() and slots_drawn(tab, 3, "free").size == 15
}
