// Tries every kind of press, on all that could be harmed, with each menu and list open in turn.
import test_tabs { BoundingBox, BrowserTab, css, wait }
import ./page_helpers {
  Press, book_job, cell, open_on_touch_screen, press_at, saved, spare_list, thu,
}

with test_tabs

// The whole page shows, with a booking, and a plan that would replace it.
fn open_in_full() -> BrowserTab {
  tab = open_on_touch_screen(1440, 2400)
  book_job(tab, "Swap disks", hours_ahead: 168)
  tab.click("Now")
  wait(20s)
  tab
}

fn menus_and_lists(tab: BrowserTab) -> List<BoundingBox> {
  [tab.bounding_box("File"), tab.bounding_box("More for orders-dr")]
    + tab.bounding_boxes(css("select"))
}

test "no press that closes a menu or a list changes anything, wherever it lands" {
  set_time_limit(3m)
  (tab, press) = (open_in_full(), each(Press.all))
  before = saved(tab)
  targets = [
    cell(1, thu + 2),
    "Paint it in",
    "Book this plan",
    "Put off a week: Swap disks",
    "Cancel the booking of Swap disks",
  ]
  for opener in menus_and_lists(tab) {
    for target in targets {
      press_at(tab, opener, if press is :tap | :swipe { :tap } else { :click })
      wait(1s)
      press_at(tab, tab.bounding_box(target), press)
      expect saved(tab) == before

      // A swipe leaves a server's menu open.
      tab.press("escape")
      wait(1s)
    }
  }

  // With nothing open, the same press does paint.
  press_at(tab, tab.bounding_box(targets[0]), press)
  expect saved(tab) != before
}

test "so it is however the list was opened, and however soon it's closed" {
  set_time_limit(3m)
  tab = open_on_touch_screen(1440, 900)
  match each(0..3) {
    0 => tab.click(spare_list)
    1 => {
      tab.press_in(spare_list, "space")
      wait(1s)
    }
    else => {
      // This press slides off the list before it's let go, so the list gets no click.
      tab.point_at(spare_list, 5.0, 5.0)
      tab.pointer_down()
      wait(200ms)
      tab.point_at(spare_list, 5.0, -10.0)
      tab.pointer_up()
    }
  }

  tab.click(cell(1, thu + 2))
  expect saved(tab) is none
  tab.click(cell(1, thu + 15))
  expect saved(tab) is not none
}

test "a list that has already been closed doesn't cost a click" {
  set_time_limit(3m)
  tab = open_on_touch_screen(1440, 900)
  tab.click(spare_list)
  wait(1s)
  match each(0..3) {
    0 => tab.press("escape")
    1 => tab.press("enter")
    else => tab.click(spare_list)
  }

  wait(200ms)
  tab.click(cell(1, thu + 2))
  expect saved(tab) is not none
}

test "no button on the page changes anything for a press that closes a list" {
  set_time_limit(5m)
  (tab, press) = (open_in_full(), each(Press.click, Press.double_click))

  // This leaves something to redo, as well as to undo.
  for step in ["Remove Audit", "Undo"] { tab.press_in(step, "enter") }
  wait(20s)
  before = saved(tab)
  buttons = css(".top-bar button, main button")
  for at in 0..tab.bounding_boxes(buttons).size {
    tab.click("Work to chart")
    press_at(tab, tab.bounding_boxes(buttons)[at], press)
    expect saved(tab) == before

    // It may have opened a form, or a menu that a double click has taken the keys from.
    tab.press("escape")
    wait(1s)
    press_at(tab, tab.bounding_box(css("h1")), :click)
  }
}

test "nor does the button that only the example has" {
  tab = open_on_touch_screen(1440, 900)
  for step in ["File", "Start your own"] { tab.click(step) }
  expect saved(tab) is none
  tab.click("Start your own")
  expect saved(tab) is not none
}
