import test_tabs { BrowserTab, css, open_tab, wait }
import ../page_helpers { book_job, open_with, problem, slots_drawn, spare_list, worst_wait }
import ../rules/samples { trio }

with test_tabs

fn names(tab: BrowserTab) -> List<Text> { tab.texts(css(".server h3")) }

fn choose(tab: BrowserTab, server: Str, item: Str) {
  tab.click("More for {server}")
  tab.click(item)
}

fn add_standby(tab: BrowserTab, name: Str, week: Str = "All untouchable") {
  tab.click("Add a standby")
  tab.type("Name", name)
  tab.type("Its week starts as", week)
  tab.click("Save")
}

test "a new standby has no window until one is painted, and a cluster stops at six servers" {
  tab = open_tab("/")
  add_standby(tab, "eu")
  expect tab.texts(css("#worst-wait li > span"))
    == ["eu is 3 h short. Ask its team for Mon 00:00–03:00."]
  for name in ["us", "asia"] { add_standby(tab, name) }
  expect names(tab) == ["orders-dr", "orders-reports", "eu", "us", "asia", "orders-main"]
  expect tab.is_disabled("Six servers at most")
}

// The two standbys that share Wednesday's four hours can only both use them if both can be spared.
test "the plan takes down as many copies as can be spared, and no more" {
  tab = open_tab("/")
  add_standby(tab, "twin", week: "A copy of orders-reports")
  expect slots_drawn(tab, 4, "free") == slots_drawn(tab, 3, "free")
  tab.click("Now")
  starts = css("#plan td:nth-child(3)")
  expect tab.texts(starts)
    == ["Tue 2 Mar 01:00", "Wed 3 Mar 20:00", "Sat 6 Mar 10:00", "Sun 7 Mar 02:00"]
  tab.type(spare_list, "2")
  expect tab.texts(starts)
    == ["Tue 2 Mar 01:00", "Wed 3 Mar 20:00", "Wed 3 Mar 20:00", "Sun 7 Mar 02:00"]
  tab.type(spare_list, "0")
  expect tab.texts(css("#worst-wait li"))
    == ["The cluster can't spare any copy, so none may go down."]
  expect tab.texts(css("#stuck-jobs .answer")) == ["3 of 4"]
}

test "a server's name can't be blank or another's, and shows everywhere once it's changed" {
  tab = open_tab("/")
  choose(tab, "orders-main", "Rename…")
  for (name, message) in [
    (" ", "Give the server a name."),
    ("ORDERS-DR ", "Another server has that name."),
  ] {
    tab.type("Name", name)
    tab.click("Save")
    expect problem(tab) == message
  }

  tab.type("Name", "Orders-Main")
  tab.type("Team to ask for hours", "Payments")
  tab.click("Save")
  expect tab.texts(css("#best-hour .answer")) == ["Thu 02:00–03:00 on Orders-Main"]
  expect tab.has_text(css("#best-hour"), "Ask Payments")
}

test "a standby that's made the main server is patched last" {
  tab = open_tab("/")
  choose(tab, "orders-dr", "Make it the main server")
  expect names(tab) == ["orders-main", "orders-reports", "orders-dr"]
  expect tab.texts(css("#plan td:first-child"))[2] == "orders-dr"
}

test "a removed standby takes its job and its freeze, and Undo brings all three back" {
  tab = open_tab("/")
  tab.type("Work to chart", "Repartition")
  choose(tab, "orders-reports", "Remove")
  expect tab.texts(css(".lists b"))
    == ["Reindex orders", "Swap disks", "Major upgrade", "Product launch"]
  expect tab.has_text(css("#plan h2"), "Urgent patch")
  tab.click("Undo")
  expect names(tab).size == 3 and tab.count(css(".lists b")) == 6
}

test "clearing a week leaves it untouchable" {
  tab = open_tab("/")
  choose(tab, "orders-main", "Clear the week")
  expect slots_drawn(tab, 1, "untouchable").size == 168 and worst_wait(tab) == "It never fits"
}

test "a job isn't saved for a server that another tab has just removed" {
  (tab, other) = (open_tab("/"), open_tab("/"))
  tab.click("Add a job")
  tab.type("Name", "Vacuum")
  tab.type("Servers", "Only orders-dr")
  choose(other, "orders-dr", "Remove")
  wait(1s)
  tab.click("Save")
  expect problem(tab) == "That server has been removed. Choose another."
}

test "removing a standby says what went with it, and leaves the other servers' jobs" {
  tab = open_with(trio())
  choose(tab, "db2", "Remove")
  expect tab.is_visible("Removed db2, with its own jobs and freezes. Undo brings it back.")
  tab.click("Undo")
  book_job(tab, "A")
  expect tab.texts(css("#schedule b")) == ["A"]
  choose(tab, "db1", "Remove")
  expect tab.is_visible(
    "Removed db1, with its own jobs, freezes and booked steps. Undo brings it back."
  )
  expect tab.texts(css("#jobs b")) == ["B", "C"] and tab.count(css("#schedule b")) == 0
}
