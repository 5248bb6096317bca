import test_tabs { BrowserTab, css, open_tab, wait }
import ../rules/samples { trio }
import ../page_helpers { add_freeze, book_job, job_starts, open_with, reopen_after, show_plan }

with test_tabs

fn reading(tab: BrowserTab) -> Text { tab.texts(css(".reading")).join("") }

fn path(tab: BrowserTab, class: Str) -> Text { tab.attribute(css("path.{class}"), "d") else "" }

// The chart is 384 hours tall, and its first arrival is Monday 09:00. That waits 139 hours, until
// Sunday 04:00. Saturday 04:00 is 115 across and waits 24, and the next hour waits 191. A week
// later, the launch makes that 359. With Thursday's extra hour, the first arrival waits only 67.
test "the lines go through the waits that were worked out by hand" {
  tab = open_tab("/")
  expect tab.attribute(css(".plot svg"), "viewBox") == "0 0 1007 384"
  expect path(tab, "line").starts_with("M0,245 115,360 116,193 283,360 284,25 ")
  expect path(tab, "hope").starts_with("M0,317 ")
  expect tab.attribute(css("#over-target rect"), "height") == "{384 - 168}"
  expect tab.texts(css(".level")) == ["0 h", "4 d", "8 d", "12 d", "16 d"]
  expect tab.texts(css(".plot .tick")) == ["8 Mar", "15 Mar", "22 Mar", "29 Mar", "5 Apr", "12 Apr"]
}

test "the cursor starts on the worst hour, and goes where it's sent" {
  tab = open_tab("/")
  expect reading(tab) == "Sat 13 Mar 05:00 waits 14 d 23 h"
  tab.type("Arrival hour", "115")
  expect reading(tab) == "Sat 6 Mar 04:00 waits 1 d"
  tab.click("Now")
  expect reading(tab) == "Mon 1 Mar 09:00 waits 5 d 19 h"
  tab.click("Worst hour")
  expect reading(tab) == "Sat 13 Mar 05:00 waits 14 d 23 h"
}

test "a click on the edge of a freeze picks the hour at which that begins" {
  tab = open_tab("/")
  tab.resize(1440, 1200)
  (plot, launch) = (tab.bounding_box("Arrival hour"), tab.bounding_boxes(css(".band"))[0])
  tab.point_at("Arrival hour", launch.x - plot.x, 50.0)
  tab.pointer_down()
  tab.pointer_up()
  expect reading(tab) == "Fri 19 Mar 00:00 waits 9 d 4 h"
  expect (launch.width / plot.width * 1007.0).round() == 72.0
}

test "the dot and the target are drawn at their hours" {
  tab = open_tab("/")
  tab.resize(1440, 1200)
  (plot, dot) = (tab.bounding_box("Arrival hour"), tab.bounding_box(css(".dot")))
  expect (dot.x + dot.width / 2.0 - plot.x - plot.width * 284.0 / 1007.0).abs() < 1.5
  expect (dot.y + dot.height / 2.0 - plot.y - plot.height * 25.0 / 384.0).abs() < 1.5
  expect (tab.bounding_box(css(".target")).y - plot.y - plot.height * 216.0 / 384.0).abs() < 1.5
}

test "a chosen hour that has passed becomes the one that Now gives" {
  tab = open_tab("/")
  tab.click("Now")
  wait(62m)
  expect reading(tab) == "Mon 1 Mar 11:00 waits 5 d 17 h"
  tab.click("Now")
  expect reading(tab) == "Mon 1 Mar 11:00 waits 5 d 17 h"
  tab.click("Worst hour")
  wait(62m)
  expect reading(tab) == "Sat 13 Mar 05:00 waits 14 d 23 h"
}

fn title(tab: BrowserTab) -> Text { tab.texts(css("#plan h2")).join("") }

test "a job's plan that's read past the hour still books the soonest week" {
  tab = reopen_after(open_with(trio()), 58m)
  tab.click("Sat 6 Mar 00:00, show the plan for A")
  expect title(tab) == "If “A” arrives Mon 1 Mar 10:00"
  wait(4m)
  expect title(tab) == "If “A” arrives Mon 1 Mar 11:00"
  tab.click("Book this plan")
  expect job_starts(tab)[0] == "Booked Sat 6 Mar 00:00"
}

test "a chosen hour that's still ahead stays" {
  tab = reopen_after(open_with(trio()), 58m)
  show_plan(tab, "A", hours_ahead: 8 * 24 + 2)
  for pause in [0m, 4m] {
    wait(pause)
    expect title(tab) == "If “A” arrives Tue 9 Mar 12:00"
  }
}

test "a chosen hour that the chart no longer reaches becomes its last, until it's reached again" {
  tab = open_with(trio())
  add_freeze(tab, "Stocktake", "2027-05-01", "2027-05-01")
  show_plan(tab, "A", hours_ahead: 50 * 24)
  tab.press_in("Remove Stocktake", "enter")
  expect title(tab) == "If “A” arrives Mon 29 Mar 08:00"
  tab.click("Undo")
  expect title(tab) == "If “A” arrives Tue 20 Apr 09:00"
}

// Swapping the disks takes six of Saturday's seven hours, so 02:00 is too late.
test "a job has its own chart, with only its own freezes" {
  tab = open_tab("/")
  expect tab.count(css(".band")) == 2
  tab.type("Work to chart", "Swap disks")
  expect reading(tab) == "Sat 13 Mar 02:00 waits 14 d 2 h"
  expect tab.count(css(".band")) == 1 and tab.count(css("path.hope, path.late")) == 0
  tab.type("Work to chart", "Repartition")
  expect tab.has_text(css("#waits"), "“Repartition” never fits") and tab.is_disabled("Worst hour")
  tab.type("Work to chart", "Urgent patch")
  expect reading(tab) == "Sat 13 Mar 05:00 waits 14 d 23 h"
}

test "the chart shows the bookings that could hold its work up, apart from the freezes" {
  tab = open_tab("/")
  tab.resize(1440, 900)
  book_job(tab, "Reindex orders")
  book_job(tab, "Swap disks", hours_ahead: 168)

  // Each job's chart leaves out its own booking, and the other can't hold it up.
  for job in ["Reindex orders", "Swap disks"] {
    tab.type("Work to chart", job)
    expect tab.count(css("#waits .booked")) == 0
  }

  tab.type("Work to chart", "Urgent patch")
  expect tab.count(css(".band.frozen")) == 2 and tab.texts(css("#waits .key")).has("Booking")
  plot = tab.bounding_box(css(".plot"))
  hour = plot.width / 1007.0
  expect tab.bounding_boxes(css(".band.booked")).map(band => {
    (((band.x - plot.x) / hour).round(), (band.width / hour).round())
  }) == [(111.0, 7.0), (279.0, 6.0)]
}
