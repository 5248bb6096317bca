import test_tabs { BrowserTab, css, open_tab, wait }
import ../rules/cluster { Freeze }
import ../rules/samples { all_job, book, trio, trio_and_all }
import ../rules/workspace { Job }
import ../page_helpers {
  add_freeze, book_job, booking_effect, copied_schedule, fill_in_freeze, job_starts, open_with,
  paint_hour, reopen_after, sat, show_plan, spare_list, start_hour, until_saturday, worst_wait,
}

with test_tabs

// Each step's job, server, start, end of work and end of undo time.
fn schedule(tab: BrowserTab) -> List<Text> {
  jobs = tab.texts(css("#schedule b"))
  cells = tab.texts(css("#schedule tbody td:not(:first-child)"))
  List.filled_by(jobs.size, at => "{jobs[at]} | {cells[at * 4..at * 4 + 4].join(" | ")}")
}

fn flags(tab: BrowserTab, panel: Str) -> List<Text> { tab.texts(css("#{panel} .clashes")) }

fn headline_warnings(tab: BrowserTab) -> List<Text> { tab.texts(css("#worst-wait .warning")) }

fn expect_no_clash(tab: BrowserTab) {
  expect tab.count(css(".clashes")) == 0 and headline_warnings(tab).is_empty()
  expect not copied_schedule(tab).contains("CLASHES")
}

test "with a copy fewer to spare, both bookings clash until one is booked again" {
  tab = open_with(trio(spare: 2))
  book_job(tab, "A")
  expect job_starts(tab)[1] == "Could start Sat 6 Mar 00:00"
  book_job(tab, "B")
  expect job_starts(tab)[2] == "Could start Sat 13 Mar 00:00"
  expect_no_clash(tab)
  tab.type(spare_list, "1")
  expect job_starts(tab)[..2] == ["Booked Sat 6 Mar 00:00", "Booked Sat 6 Mar 00:00"]
  flag: Text = "Clashes More copies are booked down than can be spared at Sat 6 Mar 00:00."
  for panel in ["jobs", "schedule"] { expect flags(tab, panel) == List.filled(2, flag) }
  expect headline_warnings(tab) == ["2 bookings clash. See the schedule."]
  book_job(tab, "B")
  expect job_starts(tab)[..2] == ["Booked Sat 6 Mar 00:00", "Booked Sat 13 Mar 00:00"]
  expect_no_clash(tab)
}

fn edit_job(tab: BrowserTab, field: Str, text: Str) {
  tab.click("Edit Swap disks")
  tab.type(field, text)
  tab.click("Save")
}

// Checks the one booking and its flag, and then undoes the edit.
fn expect_stays(tab: BrowserTab, reason: Str?, name: Str = "Swap disks") {
  row = "orders-dr | Sat 6 Mar 00:00 | Sat 6 Mar 04:00 | Sat 6 Mar 06:00"
  line = "Sat 6 Mar 00:00 to Sat 6 Mar 06:00 UTC, orders-dr: {name} (4 h of downtime + 2 h to undo)"
  expect schedule(tab) == ["{name} | {row}"]
  if reason is some(sentence) {
    for panel in ["jobs", "schedule"] { expect flags(tab, panel) == ["Clashes {sentence}"] }
    expect headline_warnings(tab) == ["1 booking clashes. See the schedule."]
    expect copied_schedule(tab) == "{line} CLASHES"
  } else {
    expect_no_clash(tab)
  }

  tab.click("Undo")
  expect schedule(tab) == ["Swap disks | {row}"]
  expect_no_clash(tab)
}

test "no edit moves a booking, and those that spoil it flag it" {
  set_time_limit(2m)
  tab = open_tab("/")
  book_job(tab, "Swap disks")
  fill_in_freeze(tab, "Stocktake", "2027-03-06", "2027-03-06")
  tab.type("Servers", "Only orders-dr")
  tab.type("From (UTC)", "05:00")
  tab.type("Until (UTC)", "06:00")
  tab.click("Save")
  expect_stays(tab, "It meets the freeze “Stocktake” on orders-dr.")
  tab.press("2")
  paint_hour(tab, "orders-dr", sat + 3)
  expect_stays(tab, "Its window on orders-dr no longer holds it.")
  edit_job(tab, "Hours of work", "3")
  expect_stays(tab, "The job's kind or hours differ from those booked.")
  tab.press("3")
  paint_hour(tab, "orders-dr", sat + 6)
  expect_stays(tab, none)
  edit_job(tab, "Name", "New disks")
  expect_stays(tab, none, name: "New disks")
}

test "a job on every server clashes with a new standby, and not with one fewer" {
  tab = open_with(trio_and_all())
  book_job(tab, "All")
  steps: List<Text> = [
    "All | db1 | Sat 6 Mar 00:00 | Sat 6 Mar 02:00 | Sat 6 Mar 03:00",
    "All | db2 | Sat 6 Mar 03:00 | Sat 6 Mar 05:00 | Sat 6 Mar 06:00",
    "All | db3 | Sat 13 Mar 00:00 | Sat 13 Mar 02:00 | Sat 13 Mar 03:00",
  ]
  expect schedule(tab) == steps and job_starts(tab)[0] == "Could start Sat 20 Mar 00:00"
  tab.click("Add a standby")
  tab.type("Name", "db4")
  tab.click("Save")
  expect flags(tab, "jobs") == ["Clashes The job's servers differ from those booked."]
  expect headline_warnings(tab) == ["1 booking clashes. See the schedule."]
  expect copied_schedule(tab).lines().count(line => line.ends_with(" CLASHES")) == 3

  // A flagged booking still holds its hours.
  expect schedule(tab) == steps and job_starts(tab)[0] == "Could start Sat 20 Mar 00:00"
  tab.click("Undo")
  tab.click("More for db2")
  tab.click("Remove")
  expect schedule(tab) == [steps[0], steps[2]]
  expect_no_clash(tab)
  tab.click("More for db1")
  tab.click("Make it the main server")
  expect flags(tab, "jobs") == ["Clashes The main server differs from the one booked."]
  tab.click("Remove All")
  expect schedule(tab).is_empty()
}

test "a booking holds until its undo time ends, and is then past" {
  first = open_with(trio())
  book_job(first, "A")
  tab = reopen_after(first, until_saturday + 2h + 30m)
  tab.click("Now")
  expect tab.texts(css(".reading")) == ["Sat 6 Mar 03:00 waits 13 d 23 h"]
  tab.click("Cancel the booking of A")
  expect tab.texts(css(".reading")) == ["Sat 6 Mar 03:00 waits 7 d 2 h"]
  tab.click("Undo")
  wait(3h + 29m)
  expect job_starts(tab)[0] == "Booked Sat 6 Mar 00:00" and schedule(tab).size == 1
  wait(1m)
  expect job_starts(tab)[0] == "Past Sat 6 Mar 00:00" and schedule(tab).is_empty()
  expect tab.is_disabled("Copy the schedule")
  add_freeze(tab, "Stocktake", "2027-03-06", "2027-03-06")
  expect tab.count(css(".clashes")) == 0 and headline_warnings(tab).is_empty()
  tab.click("Cancel the booking of A")
  expect job_starts(tab)[0] == "Sat 13 Mar 00:00"
}

test "the copied schedule has a line for each step, with ties in the servers' order" {
  tab = open_tab("/")
  for job in ["Reindex orders", "Swap disks"] {
    show_plan(tab, job)
    expect booking_effect(tab) == "The patch's worst wait would stay at 14 d 23 h."
    tab.click("Book this plan")
    expect worst_wait(tab).starts_with("14 d 23 h ")
  }

  tab.press_in("Copy the schedule", "enter")
  expect tab.copied() == """
    Sat 6 Mar 00:00 to Sat 6 Mar 06:00 UTC, orders-dr: Swap disks (4 h of downtime + 2 h to undo)
    Sat 6 Mar 00:00 to Sat 6 Mar 07:00 UTC, orders-main: Reindex orders (6 h of reduced service + 1 h to undo)
    """
}

test "the copied schedule has every step, though the table has pages" {
  var workspace = trio()
  for number in 0..10 {
    workspace.save_job(Job { ..all_job, name: "{number}" })
    book(edit workspace, "{number}", arrival: start_hour)
  }

  tab = open_with(workspace)
  expect schedule(tab).size == 25 and copied_schedule(tab).lines().size == 30
}

test "bookings and their flags fit a phone, even with long names" {
  var workspace = trio()
  long = "a_very_long_name_".repeat(5)
  workspace.save_job(Job { ..all_job, name: long })
  workspace.rename_server(10, long, "")
  book(edit workspace, long, arrival: start_hour)
  workspace.save_freeze(Freeze {
    id: 0,
    name: long,
    scope: :everywhere,
    from: 0,
    until: start_hour + 168,
  })

  tab = open_with(workspace)
  tab.resize(360, 740)
  show_plan(tab, "A")
  expect tab.count(css(".clashes")) == 4
  expect not tab.overflows_horizontally(css("html"))
  for panel in ["plan", "jobs", "schedule"] {
    expect not tab.overflows_horizontally(css("#{panel} table"))
  }
}

test "a job with no undo time says so in the list, its plan, the schedule and the copy" {
  tab = open_with(trio())
  tab.click("Edit A")
  tab.type("Hours to undo it", "0")
  tab.click("Save")
  expect tab.texts(css("#jobs .two-lines small"))[0] == "db1 · 4 h of downtime, with no undo"
  show_plan(tab, "A")
  expect tab.texts(css("#plan td"))[2..] == ["Sat 6 Mar 00:00", "Sat 6 Mar 04:00", "No undo time"]
  tab.click("Book this plan")
  expect schedule(tab) == ["A | db1 | Sat 6 Mar 00:00 | Sat 6 Mar 04:00 | Sat 6 Mar 04:00"]
  expect copied_schedule(tab)
    == "Sat 6 Mar 00:00 to Sat 6 Mar 04:00 UTC, db1: A (4 h of downtime, with no undo)"
}
