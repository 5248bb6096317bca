import test_tabs { BrowserTab, css, open_tab, wait }
import ../page_helpers { book_job, job_starts, mon, paint_hour, saved, worst_wait }

with test_tabs

fn choose(tab: BrowserTab, item: Str) {
  tab.click("File")
  tab.click(item)
}

fn open_file(tab: BrowserTab, contents: [u8]) {
  tab.add_file("chosen.json", "application/json", contents)
  tab.click("File")
  tab.type(css("input[type=file]"), "chosen.json")
  wait(1s)
}

test "a file that one browser saves opens in another" {
  (tab, other) = (open_tab("/"), open_tab("/", browser: "other"))
  tab.click("Paint it in")
  choose(tab, "Save as a file")
  open_file(other, tab.downloads()[0].body)
  expect worst_wait(other) == "9 d 1 h if it arrives Tue 16 Mar 03:00"
  expect saved(other) == saved(tab)
}

test "a saved file has the bookings" {
  (tab, other) = (open_tab("/"), open_tab("/", browser: "other"))
  book_job(tab, "Swap disks")
  choose(tab, "Save as a file")
  open_file(other, tab.downloads()[0].body)
  expect job_starts(other)[1] == "Booked Sat 6 Mar 00:00"
}

test "opening a file that this page didn't save changes nothing" {
  tab = open_tab("/")
  open_file(tab, `{"cluster": {"servers": []}}`)
  expect tab.is_visible("That isn't a file that this page saved, so nothing was changed.")
  expect tab.is_disabled("Undo")
}

test "an empty cluster can be painted until the patch fits, and the example comes back" {
  tab = open_tab("/")
  tab.resize(1440, 900)
  tab.click("Start your own")
  expect worst_wait(tab) == "It never fits" and not tab.is_visible("Start your own")
  for hour in 9..12 { paint_hour(tab, "db-main", mon + hour) }
  expect worst_wait(tab) == "7 d 1 h if it arrives Mon 1 Mar 10:00"
  choose(tab, "Load the example")
  tab.click("Cancel")
  expect tab.count(css(".server")) == 1
  choose(tab, "Load the example")
  tab.click("Replace it")
  expect tab.count(css(".server")) == 3
  tab.click("Undo")
  expect tab.texts(css(".server h3")) == ["db-main"]
}

test "if what was saved can't be read, the page says so" {
  tab = open_tab("/")
  tab.store(:unsent, "workspace", "[1, 2")
  tab.reload()
  expect tab.is_visible("What this browser had saved couldn't be read, so this is the example.")
}

test "a slip on the File menu, and then a reload, doesn't lose her cluster" {
  tab = open_tab("/")
  tab.click("Paint it in")
  choose(tab, "Load the example")
  tab.reload()
  expect worst_wait(tab) == "9 d 1 h if it arrives Tue 16 Mar 03:00"
}

test "nothing in the File menu replaces her cluster by itself" {
  (tab, other) = (open_tab("/"), open_tab("/", browser: "other"))
  tab.click("Paint it in")
  paint_hour(other, "orders-main", mon)
  tab.click("File")
  items = tab.texts(css(".file-menu button"))
  tab.press("escape")
  expect items.size == 4

  item = items[each(0..items.size)]
  if item == "Open a file…" {
    choose(other, "Save as a file")
    open_file(tab, other.downloads()[0].body)
  } else {
    choose(tab, item)
  }

  tab.reload()
  expect worst_wait(tab) == "9 d 1 h if it arrives Tue 16 Mar 03:00"
}
