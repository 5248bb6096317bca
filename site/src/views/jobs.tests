import test_tabs { BrowserTab, css, open_tab, wait }
import ../page_helpers { add_freeze, book_job, open_with, problem, worst_wait }
import ../rules/samples { trio }

with test_tabs

fn starts(tab: BrowserTab) -> List<Text> { tab.texts(css("#jobs .start")) }

test "each job says what it needs and when it could start, and leads to that plan" {
  tab = open_tab("/")
  expect tab.texts(css("#jobs .two-lines"))[0]
    == "Reindex orders orders-main · 6 h of reduced service + 1 h to undo"
  expect starts(tab) == ["Sat 6 Mar 00:00", "Sat 6 Mar 00:00", "Never fits", "Never fits"]
  tab.click("Sat 6 Mar 00:00, show the plan for Swap disks")
  expect tab.texts(css("#plan h2")) == ["If “Swap disks” arrives Mon 1 Mar 09:00"]
  tab.click("Remove Swap disks")
  expect tab.texts(css("#plan h2")) == ["If “Urgent patch” arrives Sat 13 Mar 05:00"]
}

test "a new job that fits only without its undo time never fits" {
  tab = open_tab("/")
  tab.click("Add a job")
  tab.type("Name", "Move the logs")
  tab.type("Servers", "Only orders-main")
  tab.press_in("Name", "enter")
  expect starts(tab)[4] == "Never fits" and tab.texts(css("#stuck-jobs .answer")) == ["3 of 5"]
  tab.click("Edit Move the logs")
  tab.type("Hours to undo it", "0")
  tab.click("Save")
  expect starts(tab)[4..] == ["Sun 7 Mar 02:00"]
}

test "a job needs a name, and hours that make sense" {
  tab = open_tab("/")
  tab.click("Add a job")
  tab.click("Save")
  expect problem(tab) == "Give the job a name."
  tab.type("Name", "Vacuum")
  for hours in ["", "0", "169"] {
    tab.type("Hours of work", hours)
    tab.click("Save")
    expect problem(tab) == "The work has to take from 1 to 168 whole hours."
  }

  tab.type("Hours of work", "1.5")
  tab.click("Save")
  tab.type("Hours of work", "2")
  tab.type("Hours to undo it", "-1")
  tab.click("Save")
  expect problem(tab) == "The undo has to take from 0 to 168 whole hours."
  tab.click("Cancel")
  expect starts(tab).size == 4
}

test "with no jobs, the page says how to add one" {
  tab = open_tab("/")
  for name in ["Reindex orders", "Swap disks", "Repartition", "Major upgrade"] {
    tab.click("Remove {name}")
  }

  expect tab.is_visible("There are no jobs yet. Add one to see if it fits.")
  expect tab.texts(css("#stuck-jobs .answer")) == ["None yet"]
}

test "a longer undo can keep the patch out of every window" {
  tab = open_tab("/")
  tab.click("Change the patch")
  tab.type("Hours to undo it", "3")
  tab.click("Save")
  expect worst_wait(tab) == "It never fits"
  expect tab.is_visible("Each server needs 2 h of downtime + 3 h to undo.")
}

test "the worst wait is only marked as bad if it's over the target" {
  tab = open_tab("/")
  for (target, share, bad_marks) in [("358", "99%", 1), ("359", "100%", 0)] {
    tab.click("Change the patch")
    tab.type("Target in hours", target)
    tab.click("Save")
    expect tab.texts(css("#worst-wait dd"))[2] == share
      and tab.count(css("#worst-wait .is-bad")) == bad_marks
  }
}

test "a form that's left open can't overwrite a job that another tab has added since" {
  (first, second) = (open_tab("/"), open_tab("/"))
  first.click("Edit Major upgrade")
  second.click("Remove Major upgrade")
  second.click("Add a job")
  second.type("Name", "Vacuum")
  second.click("Save")
  wait(1s)
  first.click("Save")
  expect first.texts(css("#jobs b"))[3..] == ["Vacuum", "Major upgrade"]
}

test "a job that's frozen out for five years isn't offered for this Saturday" {
  tab = open_tab("/")
  add_freeze(tab, "Typo", "2027-03-01", "2032-03-01")
  expect starts(tab)[..2] == ["Sat 6 Mar 2032 00:00", "Sat 6 Mar 2032 00:00"]
}

test "booking, canceling and removing a job each say what they did" {
  tab = open_with(trio())
  book_job(tab, "A")
  expect tab.is_visible("Booked “A” for Sat 6 Mar 00:00.")
  tab.click("Cancel the booking of A")
  expect tab.is_visible("Canceled the booking of “A”. Undo brings it back.")
  tab.click("Undo")
  tab.click("Remove A")
  expect tab.is_visible("Removed “A”, with its booking. Undo brings it back.")
  tab.click("Remove B")
  expect tab.is_visible("Removed “B”. Undo brings it back.")
}

test "the target has to be from an hour to a year" {
  tab = open_with(trio())
  tab.click("Change the patch")
  tab.type("Target in hours", each("0", "8761"))
  tab.click("Save")
  expect problem(tab) == "The target has to be from 1 to 8,760 whole hours."
  tab.type("Target in hours", "8760")
  tab.click("Save")
  expect tab.texts(css("#worst-wait dt"))[2] == "Done within 365 d"
  expect tab.texts(css("#worst-wait dd"))[2] == "100%"
}
