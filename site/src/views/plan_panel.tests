import test_tabs { BrowserTab, css, open_tab }
import ../rules/samples { trio, trio_and_all }
import ../rules/week { Block }
import ../page_helpers { add_freeze, book_job, open_with, show_plan, worst_wait }

with test_tabs

fn steps(tab: BrowserTab) -> List<Text> { tab.texts(css("#plan tbody td")) }

test "the worst arrival's steps are listed, with the reason for each delay" {
  tab = open_tab("/")
  expect tab.texts(css("#plan hgroup > *")) == [
    "If “Urgent patch” arrives Sat 13 Mar 05:00",
    "The soonest that it can be done is Sun 28 Mar 04:00, 14 d 23 h later.",
  ]

  expect steps(tab).chunks(5).map(row => row.join(" | ")) == [
    "orders-reports | Waits 5 h for a window | Sat 13 Mar 10:00 | Sat 13 Mar 12:00 | Sat 13 Mar 13:00",
    "orders-dr | Waits 2 d 12 h for a window | Tue 16 Mar 01:00 | Tue 16 Mar 03:00 | Tue 16 Mar 04:00",
    "orders-main | Waits 11 d 22 h, held up by “Product launch” | Sun 28 Mar 02:00 | Sun 28 Mar 04:00 | Sun 28 Mar 05:00",
  ]
}

test "the plan follows the chart's hour and its job" {
  tab = open_tab("/")
  tab.type("Arrival hour", "115")
  expect steps(tab)[..3] == ["orders-dr", "Starts at once", "Sat 6 Mar 04:00"]
  tab.type("Work to chart", "Reindex orders")
  tab.click("Now")
  expect steps(tab) == [
    "orders-main",
    "Waits 4 d 15 h for a window",
    "Sat 6 Mar 00:00",
    "Sat 6 Mar 06:00",
    "Sat 6 Mar 07:00",
  ]
  tab.type("Work to chart", "Repartition")
  expect tab.count(css("#plan")) == 0
}

test "a freeze on one server is drawn on that one alone, and blamed only for its delay" {
  tab = open_tab("/")
  tab.type("Arrival hour", "675")
  expect tab.texts(css("#plan h2")) == ["If “Urgent patch” arrives Mon 29 Mar 12:00"]
  expect tab.texts(css("#plan td:nth-child(2)"))
    == ["Waits 13 h for a window", "Waits 4 d 6 h, held up by “Audit”", "Waits 13 h for a window"]
  expect tab.count(css(".track .frozen")) == 1
}

// Where each bar starts and ends, in hours after the arrival. The worst plan's timeline is 374
// long.
fn bars(tab: BrowserTab, selector: Str, length: F64 = 374.0) -> List<(F64, F64)> {
  track = tab.bounding_boxes(css(".track"))[0]
  hour = track.width / length
  tab.bounding_boxes(css(selector)).map(bar => {
    (((bar.x - track.x) / hour).round(), ((bar.x + bar.width - track.x) / hour).round())
  })
}

test "the timeline draws each step, window and freeze at its hours" {
  tab = open_tab("/")
  tab.resize(1440, 900)
  expect tab.texts(css(".timeline .name")) == ["orders-reports", "orders-dr", "orders-main"]
  expect bars(tab, ".track .waiting") == [(0.0, 5.0), (8.0, 68.0), (71.0, 357.0)]
  expect bars(tab, ".track .working") == [(5.0, 7.0), (68.0, 70.0), (357.0, 359.0)]
  expect bars(tab, ".track .undoing") == [(7.0, 8.0), (70.0, 71.0), (359.0, 360.0)]
  expect bars(tab, ".track .frozen") == List.filled(3, (139.0, 211.0))
  expect bars(tab, ".track:last-child .free")[..2] == [(21.0, 25.0), (118.0, 120.0)]
}

test "a long wait isn't put down to a short freeze alone" {
  tab = open_tab("/")
  add_freeze(tab, "Migration", "2027-03-01", "2027-06-30")
  tab.type("Arrival hour", "400")
  expect steps(tab)[..2] == ["orders-dr", "Waits 106 d, held up by “Migration”, “Product launch”"]
}

// Each row's server, its delay and its start.
fn delays(tab: BrowserTab) -> List<Text> { steps(tab).chunks(5).map(row => row[..3].join(" | ")) }

test "a booking on the main server leaves the standbys one copy, and the row names it" {
  var workspace = trio(spare: 2)
  workspace.paint(12, Block { anchor: 0, corner: 167 }, :free)
  tab = open_with(workspace)
  tab.click("Now")
  expect tab.texts(css(".reading")) == ["Mon 1 Mar 09:00 waits 4 d 20 h"]
  expect [steps(tab)[2], steps(tab)[7]] == ["Sat 6 Mar 00:00", "Sat 6 Mar 00:00"]
  book_job(tab, "C", hours_ahead: 111)
  show_plan(tab, "Urgent patch")
  expect tab.texts(css(".reading")) == ["Mon 1 Mar 09:00 waits 4 d 23 h"]
  expect delays(tab) == [
    "db1 | Waits 4 d 15 h for a window | Sat 6 Mar 00:00",
    "db2 | Waits 3 h, held up by the booking of “C” | Sat 6 Mar 03:00",
    "db3 | Starts at once | Sat 6 Mar 06:00",
  ]
}

test "booked reduced service holds up the patch, and the figures and the advice follow" {
  tab = open_tab("/")
  expect tab.texts(css("#worst-wait dt"))[0] == "Worst with no freezes"
  usual_worst = tab.texts(css("#worst-wait dd"))[0]
  book_job(tab, "Reindex orders", hours_ahead: 617)
  expect tab.texts(css("#plan h2")) == ["If “Reindex orders” arrives Sat 27 Mar 02:00"]
  expect tab.texts(css("#jobs .start"))[0] == "Sun 28 Mar 00:00"
  expect worst_wait(tab) == "21 d 23 h if it arrives Sat 13 Mar 05:00"
  expect tab.texts(css("#worst-wait dt"))[0] == "Worst with no freezes or bookings"
  expect tab.texts(css("#worst-wait dd")) == [usual_worst, "4 d 21 h", "82%"]
  tab.type("Work to chart", "Urgent patch")
  expect delays(tab)[2]
    == "orders-main | Waits 18 d 22 h, held up by “Product launch”, the booking of “Reindex orders” | Sun 4 Apr 02:00"
  expect tab.texts(css("#best-hour .answer")) == ["Thu 02:00–03:00 on orders-main"]
  expect tab.has_text(css("#best-hour .gain"), "would fall from 21 d 23 h to 9 d 1 h.")

  expect tab.has_text(css("#waits hgroup"), "next 1,008 hours")
  book_job(tab, "Swap disks", hours_ahead: 977)
  expect tab.texts(css("#plan h2")) == ["If “Swap disks” arrives Sun 11 Apr 02:00"]
  expect tab.texts(css("#jobs .start"))[1] == "Sat 17 Apr 00:00"
  expect tab.has_text(css("#waits hgroup"), "next 1,344 hours")
}

test "a row names a booking once, and the timeline draws each of its steps on its own server" {
  tab = open_with(trio_and_all())
  tab.resize(1440, 900)
  book_job(tab, "All")
  expect tab.count(css(".booked")) == 0
  show_plan(tab, "A")
  expect delays(tab)
    == ["db1 | Waits 18 d 15 h, held up by the booking of “All” | Sat 20 Mar 00:00"]
  expect tab.texts(css(".timeline .name")) == ["db1", "db2", "db3"]
  expect bars(tab, ".track .booked", length: 471.0)
    == [(111.0, 114.0), (114.0, 117.0), (279.0, 282.0)]
  expect tab.count(css(".track.other .booked")) == 2 and tab.count(css(".track .frozen")) == 0
}
