import test_tabs { BrowserTab, css, open_tab }
import ../page_helpers { add_freeze, open_lone_server, paint_hour, slots_drawn, sun }

with test_tabs

// A patch that arrives on Saturday at 05:00 has just missed orders-dr's last window of the week,
// and so the main server's on Sunday. The next Sunday's step is done at 04:00, 7 d 23 h later. For
// 13 March, that Sunday is frozen for the launch, which adds a week. The average and the share
// are the owner's figures for the next 52 weeks.
test "the worst wait is the one worked out by hand" {
  tab = open_tab("/")
  expect tab.texts(css("#worst-wait .answer")) == ["14 d 23 h if it arrives Sat 13 Mar 05:00"]
  expect tab.texts(css("#worst-wait dd")) == ["7 d 23 h", "4 d 15 h", "84%"]
  expect tab.is_visible("The average and the share cover the arrivals of the next 52 weeks.")
  expect tab.has_text(css("#waits"), "Each of the next 1,008 hours is tried.")
  expect tab.is_visible("Each server needs 2 h of downtime + 1 h to undo.")
}

test "a patch that has lost its only window says what would bring it back" {
  tab = open_tab("/")
  tab.click("Untouchable")
  paint_hour(tab, "orders-main", sun + 4)
  expect tab.texts(css("#worst-wait .answer")) == ["It never fits"]
  expect tab.texts(css("#worst-wait li > span"))
    == ["orders-main is 1 h short. Ask Checkout for Thu 02:00–03:00."]
  tab.click("Paint in the hours for the patch on orders-main")
  expect tab.texts(css("#worst-wait .answer")) == ["11 d 12 h if it arrives Sat 27 Mar 16:00"]
}

test "each job that never fits names the hours that it lacks, and fits once they're painted" {
  tab = open_tab("/")
  expect tab.texts(css("#stuck-jobs .answer")) == ["2 of 4"]
  expect tab.texts(css("#stuck-jobs h3"))
    == ["Repartition needs 9 h at a stretch", "Major upgrade needs 6 h at a stretch"]
  expect tab.texts(css("#stuck-jobs li > span")) == [
    "orders-reports is 1 h short. Ask Analytics for Sat 09:00–10:00.",
    "orders-main is 2 h short. Ask Checkout for Sun 00:00–02:00.",
  ]

  tab.click("Paint in the hours for Major upgrade on orders-main")
  expect slots_drawn(tab, 1, "free")[2..] == [sun, sun + 1, sun + 2, sun + 3, sun + 4, sun + 5]
  expect tab.texts(css("#stuck-jobs .answer")) == ["1 of 4"]
  tab.click("Paint in the hours for Repartition on orders-reports")
  expect tab.texts(css("#stuck-jobs .answer")) == ["None"]
}

// The worst wait, the average and the share within target.
fn figures(tab: BrowserTab) -> List<Text> {
  [tab.texts(css("#worst-wait .answer"))[0].cut_text(" if ").0]
    + tab.texts(css("#worst-wait dd"))[1..]
}

test "a freeze that spoils no window changes no figure" {
  tab = open_lone_server()
  add_freeze(tab, "Stocktake", "2027-03-06", "2027-03-06")
  before = figures(tab)
  add_freeze(tab, "Audit", "2028-02-01", "2028-02-01")
  expect figures(tab) == before
  expect before == ["11 d 17 h", "3 d 13 h", "98%"]
}

test "the average and the share count a freeze at each end of the year" {
  tab = open_lone_server()
  add_freeze(tab, "Stocktake", "2027-03-06", "2027-03-06")
  add_freeze(tab, "Year end", "2027-12-18", "2028-01-02")
  expect figures(tab) == ["27 d 22 h", "4 d 8 h", "92%"]
}
