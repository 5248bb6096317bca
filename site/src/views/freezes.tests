import test_tabs { BrowserTab, css, open_blank_tab, open_tab, wait }
import ../page_helpers { add_freeze, fill_in_freeze, open_with, problem, worst_wait }
import ../rules/samples { trio }

with test_tabs

fn listed(tab: BrowserTab) -> List<Text> { tab.texts(css("#freezes .two-lines")) }

test "a freeze takes in its last day, is listed by date, and overrides the week" {
  tab = open_tab("/")
  fill_in_freeze(tab, " Stocktake ", "2027-03-27", "2027-03-28")
  tab.type("Servers", "Only orders-main")
  tab.click("Save")
  expect listed(tab) == [
    "Product launch Every server", "Fri 19 Mar 2027 – Sun 21 Mar 2027 3 d",
    "Stocktake orders-main", "Sat 27 Mar 2027 – Sun 28 Mar 2027 2 d",
    "Audit orders-reports", "Tue 30 Mar 2027 – Thu 1 Apr 2027 3 d",
  ]

  expect worst_wait(tab) == "21 d 23 h if it arrives Sat 13 Mar 05:00"
}

// Sunday's window is 02:00 to 06:00, so the patch still fits if it can start by 03:00.
test "a freeze is kept to the hour" {
  tab = open_tab("/")
  for (end, worst) in [("03:00", "8 d "), ("04:00", "14 d 23 h ")] {
    tab.click("Edit Product launch")
    expect tab.value("Last day") == "2027-03-21"
    tab.type("First day", "2027-03-21")
    tab.type("Until (UTC)", end)
    tab.click("Save")
    expect worst_wait(tab).starts_with(worst)
  }

  expect listed(tab)[1] == "Sun 21 Mar 2027, 00:00–04:00 4 h"
}

test "a form's mistakes are explained, and one that's abandoned leaves nothing behind" {
  tab = open_tab("/")
  add_freeze(tab, " ", "2027-05-02", "")
  expect problem(tab) == "Give the freeze a name."
  tab.type("Name", "Backwards")
  tab.click("Save")
  expect problem(tab) == "Enter its last day."
  tab.type("Last day", "2027-05-01")
  tab.click("Save")
  expect problem(tab) == "It has to end after it starts."
  tab.press("escape")
  tab.click("Add a freeze")
  expect tab.value("Name") == "" and tab.value("First day") == "2027-03-02" and problem(tab) == ""
  tab.click("Cancel")
  expect tab.is_disabled("Undo")
}

test "freezes can be removed, down to the last" {
  tab = open_tab("/")
  tab.click("Remove Product launch")
  expect listed(tab).size == 2 and worst_wait(tab) == "7 d 23 h if it arrives Sat 6 Mar 05:00"
  tab.click("Remove Audit")
  expect tab.is_visible("There are no freezes, so every week is as it's painted.")
}

test "a freeze says if it's over, in force, or too far off for the worst wait to count it" {
  tab = open_tab("/")
  for (name, first, last) in [
    ("Past", "2027-02-01", "2027-02-01"), ("Today", "2027-03-01", "2027-03-01"),
    ("Far", "2030-01-01", "2030-03-01"),
  ] {
    expect tab.count(css("#worst-wait .warning")) == 0
    add_freeze(tab, name, first, last)
  }

  notes = notes_of(tab)
  expect notes[..2] == ["1 d, and over", "1 d, and in force now"]
  expect notes[4] == "60 d, and runs past the year of arrivals that are tried"
  expect tab.texts(css("#worst-wait .warning"))
    == ["“Far” ends over a year from now, so a later patch may wait longer."]
}

test "a freeze that lasts for thousands of years is still planned around" {
  tab = open_tab("/")
  add_freeze(tab, "Typo", "2027-03-01", "9999-01-01")
  expect tab.has_text(css("#plan"), "held up by “Typo”")
}

test "a form that's left open can't overwrite a freeze that another tab has added since" {
  (first, second) = (open_tab("/"), open_tab("/"))
  first.click("Edit Audit")

  // The new freeze gets the id that the audit had.
  second.click("Remove Audit")
  add_freeze(second, "Stocktake", "2027-03-27", "2027-03-28")
  wait(1s)
  first.click("Save")
  expect first.texts(css("#freezes b")) == ["Product launch", "Stocktake", "Audit"]
}

fn add_hours(tab: BrowserTab, day: Str, from: Int, until: Int) {
  fill_in_freeze(tab, "From {from}", day, day)
  tab.type("From (UTC)", "{from.zero_pad(2)}:00")
  tab.type("Until (UTC)", "{until.zero_pad(2)}:00")
  tab.click("Save")
}

fn notes_of(tab: BrowserTab) -> List<Text> { tab.texts(css("#freezes td:nth-child(2) small")) }

test "a freeze that ends at 10:00 is still in force at 09:05, and is over at 10:05" {
  tab = open_tab("/")
  add_hours(tab, "2027-03-01", 0, 10)
  wait(5m)
  expect notes_of(tab)[0] == "10 h, and in force now"
  wait(1h)
  expect notes_of(tab)[0] == "10 h, and over"
}

test "at any time of day, what's said of now and of tomorrow agrees with the clock" {
  (hour, minute) = (each(0, 1, 12, 22, 23), each(0, 1, 59))
  tab = open_blank_tab()
  wait(15h + 1h * hour + 1m * minute)
  tab.visit("/")
  starts = [hour - 1, hour, hour + 1].filter(from => 0 <= from < 24)
  for from in starts { add_hours(tab, "2027-03-02", from, from + 1) }
  for at, from in starts {
    standing = if from < hour {
      ", and over"
    } else if from == hour {
      ", and in force now"
    } else {
      ""
    }

    expect notes_of(tab)[at] == "1 h{standing}"
  }

  tab.click("Add a freeze")
  expect tab.value("First day") == "2027-03-03"
}

test "a freeze can't last to the very end of the year 9999" {
  tab = open_with(trio())
  fill_in_freeze(tab, "Forever", "2027-03-01", "9999-12-31")
  tab.type("Until (UTC)", "24:00")
  tab.click("Save")
  expect problem(tab) == "Its last day is too far off." and tab.is_disabled("Undo")
}
