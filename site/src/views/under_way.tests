// A job that's planned again while one of its own steps is under way.
import test_tabs { BrowserTab, css, wait }
import ../rules/plan { Step }
import ../rules/samples { job_named, on_the_hour, trio_and_all }
import ../page_helpers {
  booking_effect, copied_schedule, job_starts, open_booked, open_with, reopen_after, save_unheard,
  saved, second_browser, show_plan, start_hour, until_saturday,
}

with test_tabs

// "All" is on db2 at Sat 6 Mar 00:00, on db1 at 03:00, and on db3 a week later. `time` counts from
// the first of those.
fn open_all_at(time: Duration) -> BrowserTab {
  var workspace = trio_and_all()
  saturday = start_hour + 111
  steps = [
    Step { server: 1, start: saturday },
    Step { server: 0, start: saturday + 3 },
    Step { server: 2, start: saturday + 168 },
  ]
  expect workspace.book(job_named(workspace, "All"), [10, 11, 12], steps, on_the_hour(start_hour))
  reopen_after(open_with(workspace), until_saturday + time)
}

fn starts(tab: BrowserTab) -> List<Text> { tab.texts(css("#plan td:nth-child(3)")) }

fn expect_refusal(tab: BrowserTab, until: Str) {
  before = saved(tab)
  tab.click("Book this plan")
  expect saved(tab) == before
  expect tab.is_visible("Nothing was booked, since a step is under way until {until}.")
  expect booking_effect(tab)
    == "A step is under way until {until}, so this job can't be booked again yet."
}

test "a job's plan keeps to its own step that's under way, and ignores its others" {
  tab = open_all_at(30m)
  tab.click("Plan again: All")
  expect tab.texts(css("#plan h2")) == ["If “All” arrives Sat 6 Mar 01:00"]
  expect starts(tab) == ["Sat 6 Mar 03:00", "Sat 13 Mar 00:00", "Sat 13 Mar 03:00"]
  expect tab.texts(css("#plan td"))[1] == "Waits 2 h, held up by the booking of “All”"

  // So do its chart and its timeline.
  expect tab.texts(css(".reading")) == ["Sat 6 Mar 01:00 waits 7 d 4 h"]
  expect tab.count(css(".band.booked")) == 1 and tab.count(css(".track .booked")) == 1
}

test "a job can't be booked again while one of its steps is under way, whatever the arrival" {
  set_time_limit(2m)
  (time, until, steps) = each((30m, "03:00", 3), (2h + 59m, "03:00", 3), (3h + 30m, "06:00", 2))
  tab = open_all_at(time)
  show_plan(tab, "All", hours_ahead: each(0, 400))
  expect_refusal(tab, "Sat 6 Mar {until}")
  expect tab.count(css("#schedule tbody tr")) == steps
}

test "a job can be booked again once the undo time of its step under way is over" {
  tab = open_all_at(6h + 30m)
  tab.click("Plan again: All")
  tab.click("Book this plan")
  expect copied_schedule(tab) == """
    Sat 13 Mar 00:00 to Sat 13 Mar 03:00 UTC, db1: All (2 h of downtime + 1 h to undo)
    Sat 13 Mar 03:00 to Sat 13 Mar 06:00 UTC, db2: All (2 h of downtime + 1 h to undo)
    Sat 20 Mar 00:00 to Sat 20 Mar 03:00 UTC, db3: All (2 h of downtime + 1 h to undo)
    """
}

test "a job can be booked again before the page has noticed that its step is over" {
  tab = open_all_at(6h - 20s)
  tab.click("Plan again: All")
  expect booking_effect(tab).starts_with("A step is under way until Sat 6 Mar 06:00")
  wait(30s)
  tab.click("Book this plan")
  expect job_starts(tab)[3] == "Booked Sat 13 Mar 00:00"
}

test "a booking can be replaced until its start has passed" {
  tab = reopen_after(open_booked(["A"]), until_saturday - 30m)
  show_plan(tab, "A", hours_ahead: 1)
  expect tab.texts(css("#plan h2")) == ["If “A” arrives Sat 6 Mar 01:00"]
  tab.click("Book this plan")
  expect job_starts(tab)[0] == "Booked Sat 13 Mar 00:00"
}

test "a step is under way by the clock at the press, and canceling still frees its job" {
  tab = reopen_after(open_booked(["A"]), until_saturday - 20s)
  show_plan(tab, "A", hours_ahead: 1)
  expect starts(tab) == ["Sat 13 Mar 00:00"]
  wait(30s)
  expect_refusal(tab, "Sat 6 Mar 06:00")
  expect job_starts(tab)[0] == "Booked Sat 6 Mar 00:00"
  tab.click("Cancel the booking of A")
  tab.click("Book this plan")
  expect job_starts(tab)[0] == "Booked Sat 13 Mar 00:00"
}

test "a step that's under way counts even if this tab hasn't heard of it" {
  tab = open_all_at(30m)
  other = second_browser(tab)
  tab.click("Cancel the booking of All")
  show_plan(tab, "All")
  save_unheard(tab, other)
  expect_refusal(tab, "Sat 6 Mar 03:00")
}
