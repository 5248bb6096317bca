import test_tabs { css, open_tab, wait }
import ../rules/cluster { Work }
import ../rules/samples { trio }
import ../page_helpers {
  add_freeze, book_job, booking_effect, job_starts, open_with, reopen_after, save_unheard, saved,
  second_browser, show_plan, until_saturday, worst_wait,
}

with test_tabs

const refusal = "Nothing was booked, since the clock or another tab has made that plan invalid."

test "each job is planned around the bookings, which outlast a reload and can be undone" {
  tab = open_with(trio())
  expect worst_wait(tab).starts_with("13 d 22 h ")
  show_plan(tab, "A")
  expect booking_effect(tab) == "The patch's worst wait would become 18 d 17 h."
  tab.click("Book this plan")
  expect worst_wait(tab).starts_with("18 d 17 h ")
  expect job_starts(tab)
    == ["Booked Sat 6 Mar 00:00", "Could start Sat 13 Mar 00:00", "Could start Sat 13 Mar 00:00"]
  book_job(tab, "B")
  expect job_starts(tab)[2] == "Could start Sat 20 Mar 00:00"
  book_job(tab, "C")
  all_booked: List<Text> = [
    "Booked Sat 6 Mar 00:00",
    "Booked Sat 13 Mar 00:00",
    "Booked Sat 20 Mar 00:00",
  ]
  for _ in 0..2 {
    expect worst_wait(tab) == "32 d 17 h if it arrives Mon 1 Mar 09:00"
    expect tab.texts(css("#worst-wait dd"))[..2] == ["13 d 22 h", "11 d 3 h"]
    expect job_starts(tab) == all_booked
    tab.reload()
  }

  tab.click("Cancel the booking of A")
  expect job_starts(tab)[0] == "Could start Sat 6 Mar 00:00"
  expect job_starts(tab)[1..] == all_booked[1..]
  tab.click("Undo")
  expect job_starts(tab) == all_booked
}

test "the patch can't be booked" {
  tab = open_tab("/")
  expect not tab.is_visible("Book this plan")
  show_plan(tab, "Swap disks")
  expect tab.is_visible("Book this plan")
}

test "a job's own plan ignores its booking, and booking again replaces it" {
  tab = open_with(trio())
  book_job(tab, "A", hours_ahead: 200)
  expect job_starts(tab)[0] == "Booked Sat 13 Mar 00:00"
  expect tab.texts(css("#plan td"))[2] == "Sat 13 Mar 00:00"
  tab.click("Plan again: A")
  expect booking_effect(tab)
    == "The patch's worst wait would become 18 d 17 h. It would replace this job's booking for Sat 13 Mar 00:00."
  tab.click("Book this plan")
  expect job_starts(tab)[..2] == ["Booked Sat 6 Mar 00:00", "Could start Sat 13 Mar 00:00"]
  tab.click("Undo")
  expect job_starts(tab)[..2] == ["Booked Sat 13 Mar 00:00", "Could start Sat 6 Mar 00:00"]
}

test "a job can be booked when the patch never fits" {
  var workspace = trio()
  workspace.set_patch(Work { ..workspace.patch, hours: 9 }, 168)
  tab = open_with(workspace)
  show_plan(tab, "A")
  expect booking_effect(tab) == "The patch never fits, with or without this booking."
  tab.click("Book this plan")
  expect job_starts(tab)[0] == "Booked Sat 6 Mar 00:00"
}

test "a plan whose start has passed isn't booked, even before the page has noticed the time" {
  late = reopen_after(open_with(trio()), until_saturday - 20s)
  show_plan(late, "A")
  expect late.texts(css("#plan td"))[2] == "Sat 6 Mar 00:00"
  wait(30s)
  late.click("Book this plan")
  expect late.is_visible(refusal) and late.is_disabled("Undo")
  expect job_starts(late)[0] == "Sat 13 Mar 00:00"
}

test "a plan is still booked if only its arrival has passed" {
  tab = open_with(trio())
  show_plan(tab, "A")
  wait(30s)
  tab.click("Book this plan")
  expect job_starts(tab)[0] == "Booked Sat 6 Mar 00:00" and not tab.is_visible(refusal)
}

test "the worst wait after booking is the one that was promised, though the hour has just turned" {
  tab = open_with(trio())
  show_plan(tab, "A")
  wait(30s)
  expect booking_effect(tab) == "The patch's worst wait would become 18 d 17 h."
  tab.click("Book this plan")
  expect worst_wait(tab) == "18 d 17 h if it arrives Mon 1 Mar 09:00"
}

test "a plan that another tab has just spoiled isn't booked, and that tab's work is kept" {
  tab = open_with(trio())
  other = second_browser(tab)
  show_plan(tab, "A")
  match each(0..3) {
    0 => book_job(other, "B")
    1 => add_freeze(other, "Stocktake", "2027-03-06", "2027-03-06")
    else => other.click("Remove A")
  }

  save_unheard(tab, other)
  tab.click("Book this plan")
  expect tab.is_visible(refusal) and job_starts(tab) == job_starts(other)
  expect saved(tab) == saved(other)
}

test "two tabs that book at once keep both bookings, if the plans leave room for each other" {
  tab = open_with(trio(spare: 2))
  other = second_browser(tab)
  show_plan(tab, "A")
  book_job(other, "B")
  save_unheard(tab, other)
  tab.click("Book this plan")
  expect job_starts(tab)[..2] == ["Booked Sat 6 Mar 00:00", "Booked Sat 6 Mar 00:00"]
}

test "Cancel leaves a booking that another tab has only just made" {
  tab = open_with(trio())
  book_job(tab, "A")
  other = second_browser(tab)
  book_job(other, "A", hours_ahead: 200)
  save_unheard(tab, other)
  tab.click("Cancel the booking of A")
  expect job_starts(tab)[0] == "Booked Sat 13 Mar 00:00"
  expect tab.is_visible("Nothing was canceled, since another tab has changed that booking.")
}

test "a job can be booked and canceled with the keys" {
  tab = open_with(trio())
  tab.press_in("Sat 6 Mar 00:00, show the plan for A", "enter")

  // The table of steps is the one stop before the button.
  for key in ["tab", "tab", "enter"] { tab.press(key) }
  expect job_starts(tab)[0] == "Booked Sat 6 Mar 00:00" and tab.is_focused("Book this plan")
  tab.press_in("Cancel the booking of A", "enter")
  expect job_starts(tab)[0] == "Sat 6 Mar 00:00"
}
