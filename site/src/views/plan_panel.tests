import test_tabs { BrowserTab, css, open_tab }
import ../steps { add_freeze }

with test_tabs

fn steps(tab: BrowserTab) -> List<Text> { tab.texts(css("#plan tbody td")) }

test "the worst arrival's steps are listed, with the reason for each delay" {
  tab = open_tab("/")
  expect tab.texts(css("#plan hgroup > *")) == [
    "If “Urgent patch” arrives Sat 13 Mar 05:00",
    "The soonest that it can be done is Sun 28 Mar 04:00, 14 d 23 h later.",
  ]

  expect steps(tab).chunks(5).map(row => row.join(" | ")) == [
    "orders-reports | Waits 5 h for a window | Sat 13 Mar 10:00 | Sat 13 Mar 12:00 | Sat 13 Mar 13:00",
    "orders-dr | Waits 2 d 12 h for a window | Tue 16 Mar 01:00 | Tue 16 Mar 03:00 | Tue 16 Mar 04:00",
    "orders-main | Waits 11 d 22 h, held up by “Product launch” | Sun 28 Mar 02:00 | Sun 28 Mar 04:00 | Sun 28 Mar 05:00",
  ]
}

test "the plan follows the chart's hour and its job" {
  tab = open_tab("/")
  tab.type("Arrival hour", "115")
  expect steps(tab)[..3] == ["orders-dr", "Starts at once", "Sat 6 Mar 04:00"]
  tab.type("Work to chart", "Reindex orders")
  tab.click("Now")
  expect steps(tab) == [
    "orders-main",
    "Waits 4 d 15 h for a window",
    "Sat 6 Mar 00:00",
    "Sat 6 Mar 06:00",
    "Sat 6 Mar 07:00",
  ]
  tab.type("Work to chart", "Repartition")
  expect tab.count(css("#plan")) == 0
}

test "a freeze on one server is drawn on that one alone, and blamed only for its delay" {
  tab = open_tab("/")
  tab.type("Arrival hour", "675")
  expect tab.texts(css("#plan h2")) == ["If “Urgent patch” arrives Mon 29 Mar 12:00"]
  expect tab.texts(css("#plan td:nth-child(2)"))
    == ["Waits 13 h for a window", "Waits 4 d 6 h, held up by “Audit”", "Waits 13 h for a window"]
  expect tab.count(css(".track .frozen")) == 1
}

// Where each bar starts and ends, in hours after the arrival. The worst plan's timeline is 374
// long.
fn bars(tab: BrowserTab, selector: Str) -> List<(F64, F64)> {
  track = tab.bounding_boxes(css(".track"))[0]
  hour = track.width / 374.0
  tab.bounding_boxes(css(selector)).map(bar => {
    (((bar.x - track.x) / hour).round(), ((bar.x + bar.width - track.x) / hour).round())
  })
}

test "the timeline draws each step, window and freeze at its hours" {
  tab = open_tab("/")
  tab.resize(1440, 900)
  expect tab.texts(css(".timeline .name")) == ["orders-reports", "orders-dr", "orders-main"]
  expect bars(tab, ".track .waiting") == [(0.0, 5.0), (8.0, 68.0), (71.0, 357.0)]
  expect bars(tab, ".track .working") == [(5.0, 7.0), (68.0, 70.0), (357.0, 359.0)]
  expect bars(tab, ".track .undoing") == [(7.0, 8.0), (70.0, 71.0), (359.0, 360.0)]
  expect bars(tab, ".track .frozen") == List.filled(3, (139.0, 211.0))
  expect bars(tab, ".track:last-child .free")[..2] == [(21.0, 25.0), (118.0, 120.0)]
}

test "a long wait isn't put down to a short freeze alone" {
  tab = open_tab("/")
  add_freeze(tab, "Migration", "2027-03-01", "2027-06-30")
  tab.type("Arrival hour", "400")
  expect steps(tab)[..2] == ["orders-dr", "Waits 106 d, held up by “Migration”, “Product launch”"]
}
