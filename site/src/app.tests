import test_tabs { css, open_blank_tab, open_tab, role, wait }
import ./page_helpers {
  count_free, mon, open_empty_cluster, paint_hour, save_unheard, saved, spare_list, tue,
}

with test_tabs

test "each stroke is one step to undo and redo, and one that changes nothing is none" {
  tab = open_tab("/")
  expect tab.is_disabled("Undo") and tab.is_disabled("Redo")
  for slot in [mon, tue, tue] { paint_hour(tab, "orders-main", slot) }
  tab.click("Undo")
  expect count_free(tab) == 7
  tab.press("ctrl+z")
  expect count_free(tab) == 6 and tab.is_disabled("Undo")
  tab.press("ctrl+shift+z")
  tab.reload()
  expect count_free(tab) == 7
}

test "Undo goes back 200 steps, and no further" {
  set_time_limit(3m)
  tab = open_empty_cluster()
  tab.reload()
  for change in 0..201 { tab.type(spare_list, "{change % 2}") }
  for _ in 0..200 { tab.click("Undo") }
  expect tab.value(spare_list) == "0" and tab.is_disabled("Undo")
}

test "Undo can't erase another tab's work" {
  (first, second) = (open_tab("/"), open_tab("/"))
  paint_hour(first, "orders-main", mon)
  paint_hour(second, "orders-main", tue)
  wait(1s)
  expect first.is_disabled("Undo") and second.is_enabled("Undo")
}

test "Undo can't erase another tab's work that this tab hasn't heard of yet" {
  (tab, other) = (open_tab("/"), open_tab("/", browser: "other"))
  paint_hour(tab, "orders-main", mon)
  for slot in [mon, tue] { paint_hour(other, "orders-main", slot) }
  save_unheard(tab, other)
  tab.click("Undo")
  expect count_free(tab) == 8
}

test "painting and Undo go on working when nothing can be saved" {
  tab = open_tab("/")
  tab.set_storage_full(true)
  for slot in [mon, tue] { paint_hour(tab, "orders-main", slot) }
  expect count_free(tab) == 8
  tab.click("Undo")
  expect count_free(tab) == 7
}

test "the number keys pick a brush, and ? opens the help" {
  tab = open_tab("/")
  tab.press("2")
  expect tab.texts(css("[aria-pressed=true]")) == ["Reduced service only"]
  tab.press("?")
  expect tab.is_visible(role(:dialog, "How plans are made"))
  tab.click("Close")
  expect not tab.is_visible(role(:dialog, "How plans are made"))
}

test "random clicks and typing never break the page" {
  set_time_limit(3m)
  open_tab("/").run_random_steps(120)
}

test "the page fits a phone, even with long names" {
  tab = open_tab("/")
  tab.resize(360, 740)
  long = "a_very_long_name_".repeat(5)
  for steps in [
    ["More for orders-main", "Rename…"],
    ["Edit Repartition"],
    ["Edit Product launch"],
  ] {
    for step in steps { tab.click(step) }
    tab.type("Name", long)
    tab.click("Save")
  }

  expect not tab.overflows_horizontally(css("html"))
}

// A test can't kill the browser, so this checks for the one area that Stet restores after that.
test "a stroke is saved where it outlasts a crash" {
  tab = open_tab("/")
  paint_hour(tab, "orders-main", mon)
  expect tab.stored(:unsent, "workspace") is not none
}

test "what an earlier version saved is opened, and never replaces later work" {
  (tab, other) = (open_blank_tab(), open_tab("/", browser: "other"))
  paint_hour(other, "orders-main", mon)
  tab.store(:local, "workspace", saved(other))
  tab.visit("/")
  expect count_free(tab) == 7
  paint_hour(tab, "orders-main", tue)
  tab.reload()
  expect count_free(tab) == 8
}

test "what an earlier version saved is opened even when there's no room to copy it" {
  (tab, other) = (open_blank_tab(), open_tab("/", browser: "other"))
  paint_hour(other, "orders-main", mon)
  tab.store(:local, "workspace", saved(other))
  tab.set_storage_full(true)
  tab.visit("/")
  expect count_free(tab) == 7
}
