// One gesture does one thing. A stray stroke would allow downtime that no team has agreed to.
import test_tabs { BrowserTab, css, open_tab }
import ./steps { cell, fri, slots_drawn }

with test_tabs

test "a double click on a menu's item doesn't paint the hour beneath it" {
  tab = open_tab("/")
  tab.resize(1440, 900)
  tab.click("More for orders-main")
  tab.double_click("Clear the week")
  expect slots_drawn(tab, 1, "untouchable").size == 168
}

test "a click that closes a menu paints nothing, and the next one does" {
  tab = open_tab("/")
  for (menu, slot) in [("File", fri + 10), ("More for orders-main", fri + 12)] {
    tab.click(menu)
    click_at(tab, cell(2, slot))
    expect tab.count(css("[aria-expanded=true]")) == 0
    expect not slots_drawn(tab, 2, "free").has(slot)
    click_at(tab, cell(2, slot))
    expect slots_drawn(tab, 2, "free").has(slot)
  }
}

// Clicks where the target is, whatever gets the click.
fn click_at(tab: BrowserTab, target: Str) {
  (box, page) = (tab.bounding_box(target), tab.bounding_box(css(".page")))
  tab.point_at(css(".page"), box.x - page.x + 5.0, box.y - page.y + 5.0)
  tab.pointer_down()
  tab.pointer_up()
}
