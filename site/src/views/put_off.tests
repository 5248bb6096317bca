import test_tabs { BrowserTab, css, open_tab, wait }
import ../rules/samples { book, downtime, freeze, job_named, trio, trio_and_all }
import ../rules/workspace { Job }
import ../page_helpers {
  add_freeze, book_job, copied_schedule, job_starts, open_booked, open_with, reopen_after,
  save_unheard, saved, second_browser, start_hour, until_saturday, worst_wait,
}

with test_tabs

fn put_off(tab: BrowserTab, job: Str) { tab.click("Put off a week: {job}") }

fn says_moved(tab: BrowserTab, job: Str, start: Str) -> Bool {
  tab.is_visible("Put off “{job}” to {start}. Undo brings it back.")
}

test "each press of “Put off a week” adds a week, is saved, and is one step for Undo" {
  tab = open_booked(["A"])
  put_off(tab, "A")
  expect tab.is_visible("Put off “A” to Sat 13 Mar 00:00. Undo brings it back.")
  expect job_starts(tab)
    == ["Booked Sat 13 Mar 00:00", "Could start Sat 6 Mar 00:00", "Could start Sat 6 Mar 00:00"]
  expect worst_wait(tab) == "20 d 22 h if it arrives Sat 6 Mar 04:00"
  expect tab.texts(css(".reading")) == ["Sat 6 Mar 04:00 waits 20 d 22 h"]
  put_off(tab, "A")
  expect says_moved(tab, "A", "Sat 20 Mar 00:00")
  expect job_starts(tab)[0] == "Booked Sat 20 Mar 00:00"
  expect job_starts(second_browser(tab))[0] == "Booked Sat 20 Mar 00:00"
  tab.click("Undo")
  expect job_starts(tab)[0] == "Booked Sat 13 Mar 00:00"
  tab.reload()
  expect job_starts(tab)[0] == "Booked Sat 13 Mar 00:00"
}

test "putting one booking off leaves another where it is, and frees its week" {
  tab = open_booked(["A", "B"])
  put_off(tab, "B")
  expect job_starts(tab)[2] == "Could start Sat 13 Mar 00:00"
  expect copied_schedule(tab) == """
    Sat 6 Mar 00:00 to Sat 6 Mar 06:00 UTC, db1: A (4 h of downtime + 2 h to undo)
    Sat 20 Mar 00:00 to Sat 20 Mar 06:00 UTC, db2: B (4 h of downtime + 2 h to undo)
    """
}

test "putting a booking off can shorten the worst wait" {
  tab = open_tab("/")
  book_job(tab, "Reindex orders", hours_ahead: 26 * 24 - 7)
  expect tab.texts(css("#plan h2")) == ["If “Reindex orders” arrives Sat 27 Mar 02:00"]
  expect job_starts(tab)[0] == "Booked Sun 28 Mar 00:00"
  expect worst_wait(tab).starts_with("21 d 23 h ")
  put_off(tab, "Reindex orders")
  expect job_starts(tab)[0] == "Booked Sun 4 Apr 00:00"
  expect worst_wait(tab).starts_with("14 d 23 h ")
}

test "putting a booking off moves every step, and keeps their order" {
  tab = open_booked(["All"], workspace: trio_and_all())
  put_off(tab, "All")
  expect says_moved(tab, "All", "Sat 13 Mar 00:00")
  expect job_starts(tab)[0] == "Could start Sat 6 Mar 00:00"
  expect copied_schedule(tab) == """
    Sat 13 Mar 00:00 to Sat 13 Mar 03:00 UTC, db1: All (2 h of downtime + 1 h to undo)
    Sat 13 Mar 03:00 to Sat 13 Mar 06:00 UTC, db2: All (2 h of downtime + 1 h to undo)
    Sat 20 Mar 00:00 to Sat 20 Mar 03:00 UTC, db3: All (2 h of downtime + 1 h to undo)
    """
}

test "putting a booking off leaves the steps whose start has passed" {
  tab = reopen_after(open_booked(["All"], workspace: trio_and_all()), until_saturday + 4h + 30m)
  put_off(tab, "All")
  expect says_moved(tab, "All", "Sat 20 Mar 00:00")
  expect job_starts(tab)[0] == "Could start Sat 13 Mar 00:00"
  expect job_starts(tab)[3] == "Booked Sat 6 Mar 00:00"
  expect copied_schedule(tab) == """
    Sat 6 Mar 03:00 to Sat 6 Mar 06:00 UTC, db2: All (2 h of downtime + 1 h to undo)
    Sat 20 Mar 00:00 to Sat 20 Mar 03:00 UTC, db3: All (2 h of downtime + 1 h to undo)
    """
}

test "only a booking with a step still to start has “Put off a week”" {
  tab = reopen_after(open_booked(["A"]), until_saturday - 30m)
  for (pause, state, has_button) in [
    (0m, "Booked", true),
    (1h, "Booked", false),
    (6h, "Past", false),
  ] {
    wait(pause)
    expect job_starts(tab)[0] == "{state} Sat 6 Mar 00:00"
    expect ["A", "B", "C"].map(job => tab.is_visible("Put off a week: {job}"))
      == [has_button, false, false]
  }
}

test "nothing is put off if another tab has just canceled or changed the booking" {
  set_time_limit(2m)
  tab = open_booked(["A"])
  other = second_browser(tab)
  match each(0..4) {
    0 => other.click("Cancel the booking of A")
    1 => other.click("Remove A")
    2 => book_job(other, "A", hours_ahead: 400)
    else => put_off(other, "A")
  }

  save_unheard(tab, other)
  put_off(tab, "A")
  expect tab.is_visible(
    "Nothing was moved, since another tab has changed or canceled that booking."
  )
  expect job_starts(tab) == job_starts(other) and saved(tab) == saved(other)
}

test "two tabs that put off different bookings at once keep both moves" {
  tab = open_booked(["A", "B"])
  other = second_browser(tab)
  put_off(other, "B")
  save_unheard(tab, other)
  put_off(tab, "A")
  expect job_starts(tab)[..2] == ["Booked Sat 13 Mar 00:00", "Booked Sat 20 Mar 00:00"]
}

test "a step whose start has passed isn't put off, even before the page has noticed the time" {
  tab = reopen_after(open_booked(["A"]), until_saturday - 20s)
  wait(30s)
  put_off(tab, "A")
  expect tab.is_visible("Nothing was moved, since every step's start has passed.")
  expect job_starts(tab)[0] == "Booked Sat 6 Mar 00:00" and tab.is_disabled("Undo")
  expect not tab.is_visible("Put off a week: A")
}

test "putting a booking off brings the page's clock up to date" {
  tab = open_booked(["A"])
  tab.click("Now")
  wait(30s)
  expect tab.has_text(css("#plan h2"), "arrives Mon 1 Mar 09:00")
  put_off(tab, "A")
  expect tab.has_text(css("#plan h2"), "arrives Mon 1 Mar 10:00")
}

test "a booking isn't put off onto another on its server, even one that's only just been made" {
  set_time_limit(2m)
  var workspace = trio()
  workspace.save_job(Job { ..job_named(workspace, "A"), name: "Next" })
  tab = open_booked(["A"], workspace: workspace)
  other = second_browser(tab)
  book_job(other, "Next")
  save_unheard(tab, other)
  if each(true, false) { tab.reload() }
  put_off(tab, "A")
  expect tab.is_visible("Nothing was moved, since “Next” is booked on db1 for Sat 13 Mar 00:00.")
  expect saved(tab) == saved(other) and tab.is_disabled("Undo")
}

test "a booking in the last week that can be saved stays where it is" {
  var workspace = trio()
  book(edit workspace, "A", arrival: 91_000_000 - 168)
  tab = open_with(workspace)
  before = saved(tab)
  tab.press_in("Put off a week: A", "enter")
  expect tab.is_visible("Nothing was moved, since a week later is too far off to be saved.")
  expect saved(tab) == before
}

test "a booking that's put off into a freeze or a crowd is flagged, until it's put off again" {
  tab = open_booked(["A", "B"])
  add_freeze(tab, "Stocktake", "2027-03-20", "2027-03-20")
  crowd: Text = "Clashes More copies are booked down than can be spared at Sat 13 Mar 00:00."
  weeks: List<(Int, List<Text>)> = [
    (13, [crowd, crowd]),
    (20, ["Clashes It meets the freeze “Stocktake” on db1."]),
    (27, []),
  ]
  for (day, flags) in weeks {
    put_off(tab, "A")
    expect job_starts(tab)[..2] == ["Booked Sat {day} Mar 00:00", "Booked Sat 13 Mar 00:00"]
    expect tab.texts(css("#jobs .clashes")) == flags
  }
}

test "a step that's put off keeps its server and hours, though its job now needs others" {
  var workspace = trio()
  book(edit workspace, "A", arrival: start_hour)
  a = job_named(workspace, "A")
  workspace.save_job(Job { ..a, scope: :only(11), work: downtime(9, 0) }, replacing: a)
  tab = open_with(workspace)
  put_off(tab, "A")
  expect job_starts(tab)[0] == "Booked Sat 13 Mar 00:00"
  expect copied_schedule(tab)
    == "Sat 13 Mar 00:00 to Sat 13 Mar 06:00 UTC, db1: A (4 h of downtime + 2 h to undo) CLASHES"
}

test "a booking that's put off gives the figures, chart and advice of one made for that week" {
  (moved, direct) = (open_tab("/"), open_tab("/", browser: "other"))
  book_job(moved, "Reindex orders", hours_ahead: 26 * 24 - 7)
  advice = moved.texts(css("#best-hour"))
  put_off(moved, "Reindex orders")

  // The chart only reaches that far once there's a booking in the week before.
  for days in [26, 33] {
    book_job(direct, "Reindex orders", hours_ahead: days * 24 - 7)
  }

  expect job_starts(direct)[0] == "Booked Sun 4 Apr 00:00"
  for tab in [moved, direct] { tab.type("Work to chart", "Urgent patch") }
  expect moved.texts(css("#best-hour")) != advice
  expect moved.texts(css("main")) == direct.texts(css("main"))
}

test "the keys can put a booking off, again and again" {
  tab = open_booked(["A"])
  tab.focus("Plan again: A")
  for key in ["tab", "enter", "enter", "space"] { tab.press(key) }
  expect job_starts(tab)[0] == "Booked Sat 27 Mar 00:00" and tab.is_focused("Put off a week: A")
}
