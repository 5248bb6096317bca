import test_tabs { open_tab }
import ../page_helpers { book_job }

with test_tabs

test "each button that copies says what it has copied" {
  tab = open_tab("/")
  book_job(tab, "Swap disks")
  tab.click("Copy a message")
  expect tab.is_visible("Copied a message that asks for this hour.")
  tab.click("Copy the schedule")
  expect tab.is_visible("Copied the schedule.")
}
