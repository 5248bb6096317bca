import test_tabs { BrowserTab, css, open_tab, wait }
import ../page_helpers { cell, count_free, fri, mon, paint_hour, sat, slots_drawn, sun, thu, tue }

with test_tabs

const main_free: List<Int> = [thu + 3, thu + 4, sun + 2, sun + 3, sun + 4, sun + 5]

fn main_caption(tab: BrowserTab) -> Text { tab.texts(css(".caption"))[2] }

test "each week is drawn as it's painted, with the windows that are too short marked" {
  tab = open_tab("/")
  expect tab.texts(css(".server h3")) == ["orders-dr", "orders-reports", "orders-main"]
  expect tab.texts(css(".server .badge")) == ["Standby", "Standby", "Main"]
  expect slots_drawn(tab, 1, "free") == main_free
  expect slots_drawn(tab, 1, "too-short") == [thu + 3, thu + 4]
  expect main_caption(tab) == "6 h free, 4 h at a stretch · 40 h reduced"
  expect tab.attribute(cell(1, thu + 3), "aria-label")
    == "Thu 03:00–04:00: Free for downtime, too short for the patch"
}

test "a drag paints a rectangle, in any direction, and it's still there after a reload" {
  tab = open_tab("/")
  tab.drag(cell(1, tue + 23), cell(1, mon + 22))
  tab.reload()
  expect count_free(tab) == 10
  expect tab.count(css("#hour-1-22.free, #hour-1-23.free, #hour-1-46.free, #hour-1-47.free")) == 4
}

fn start_stroke(tab: BrowserTab) {
  tab.hover(cell(1, fri + 10))
  tab.pointer_down()
  tab.hover(cell(1, sat + 12))
}

test "a stroke shows as it's dragged, and Escape takes it back" {
  tab = open_tab("/")
  start_stroke(tab)
  expect count_free(tab) == 12 and main_caption(tab) == "Fri–Sat 10:00–13:00 → Free for downtime"
  tab.press("escape")
  tab.pointer_up()
  expect count_free(tab) == 6
}

test "a drag that strays onto another server stops at the edge of its own" {
  tab = open_tab("/")
  tab.resize(1440, 900)
  tab.hover(cell(1, fri + 1))
  tab.pointer_down()
  tab.hover(cell(3, fri + 5))
  tab.pointer_up()
  expect count_free(tab) == 8 and tab.count(css("#hour-3-101.untouchable")) == 1
}

test "a right click, a canceled touch and a second finger paint nothing" {
  tab = open_tab("/")
  tab.right_click(cell(1, fri + 10))
  tab.finger_down(cell(1, fri + 10), 5.0, 5.0)
  tab.cancel_touch()
  expect count_free(tab) == 6
  tab.finger_down(cell(1, fri + 10), 5.0, 5.0)
  tab.finger_down(cell(1, sat + 20), 5.0, 5.0, finger: 2)
  tab.finger_up(finger: 2)
  tab.finger_up()
  expect count_free(tab) == 7
}

test "the keys select a block and paint it with the chosen brush" {
  tab = open_tab("/")
  tab.click("Untouchable")
  paint_hour(tab, "orders-main", sun + 2)
  expect slots_drawn(tab, 1, "free") == main_free.filter(slot => slot != sun + 2)
  tab.click("Reduced service only")
  tab.focus("Week of orders-main")
  for key in ["shift+end", "shift+up", "enter"] { tab.press(key) }
  expect main_caption(tab) == "Sat–Sun 02:00–24:00 → Reduced service only"
  expect slots_drawn(tab, 1, "free") == [thu + 3, thu + 4]
}

test "two tabs keep each other's strokes" {
  (first, second) = (open_tab("/"), open_tab("/"))
  paint_hour(first, "orders-main", mon)
  paint_hour(second, "orders-main", tue)
  wait(1s)
  expect count_free(first) == 8 and count_free(second) == 8
}
