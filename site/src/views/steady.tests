// “Put off a week” stays under the pointer, so that the next press in that spot doesn't miss it.
import test_tabs { BoundingBox, BrowserTab, css, wait }
import ../page_helpers {
  Press, job_starts, load, open_booked, open_on_touch_screen, press_at, reopen_after, start_hour,
  until_saturday, with_booked,
}
import ../rules/samples { book, freeze }

with test_tabs

test "“Put off a week” stays under the finger, as flags come and go and the plan above changes" {
  set_time_limit(2m)
  (width, height) = each((360, 740), (1440, 900))
  tab = open_on_touch_screen(width, height)
  load(tab, with_booked(["A", "B"]))
  tab.focus("Put off a week: A")
  top = tab.bounding_box("Put off a week: A").y
  for (day, flags) in [(13, 2), (20, 0), (27, 0)] {
    tab.tap("Put off a week: A")
    expect job_starts(tab)[0] == "Booked Sat {day} Mar 00:00"
    expect tab.count(css("#jobs .clashes")) == flags

    // A page scrolls by whole pixels.
    expect (tab.bounding_box("Put off a week: A").y - top).abs() < 2.0
  }

  expect not tab.overflows_horizontally(css("html"))
}

test "two presses of “Put off a week” in one spot are two weeks, though the first makes a clash" {
  set_time_limit(3m)
  (width, height, along, press) = each(
    (1024, 768, 0.5, Press.click),
    (1024, 768, 0.5, Press.double_click),
    (1440, 900, 0.8, Press.click),
    (1920, 1080, 0.8, Press.click),
    (820, 1180, 0.5, Press.tap),
  )
  tab = open_on_touch_screen(width, height)
  load(tab, with_booked(["A", "B"]))
  tab.focus("Put off a week: A")
  button = tab.bounding_box("Put off a week: A")
  spot = BoundingBox { ..button, x: button.x + button.width * along, width: 0.0 }
  press_at(tab, spot, press)
  wait(1s)
  if press != :double_click { press_at(tab, spot, press) }
  expect job_starts(tab)[..2] == ["Booked Sat 20 Mar 00:00", "Booked Sat 13 Mar 00:00"]
  expect tab.count(css(".clashes")) == 0
}

// Taps the button's spot, and checks that it's still there once the page has settled.
fn expect_week_added(tab: BrowserTab, button: BoundingBox, start: Str) {
  press_at(tab, button, :tap)
  wait(20s)
  expect job_starts(tab)[1] == "Booked Sat {start} 00:00"
  after = tab.bounding_box("Put off a week: B")
  expect (after.x - button.x).abs() < 1.0 and (after.y - button.y).abs() < 2.0
}

// A window this tall shows the whole page, and so can't scroll.
const tall = 3200

test "at any size, and at the page's end, “Put off a week” stays put as flags come and go" {
  set_time_limit(3m)
  (width, height) =
    each((320, 640), (600, 900), (740, 1400), (900, tall), (1040, 1900), (1280, 720), (2560, 1440))
  tab = open_on_touch_screen(width, height)

  // B meets the freeze, then nothing, then A in the row above it, and then nothing.
  var workspace = with_booked(["B"])
  book(edit workspace, "A", arrival: start_hour + 2 * 168)
  workspace.save_freeze(freeze(start_hour + 111, start_hour + 112))
  load(tab, workspace)
  tab.scroll_by(css(".top-bar"), 0.0, 9000.0)

  // In a low window, it has to come back a little for the button to show.
  tab.scroll_by(css(".top-bar"), 0.0, min(tab.bounding_box("Put off a week: B").y - 100.0, 0.0))
  button = tab.bounding_box("Put off a week: B")
  for (start, flags) in [("13 Mar", 0), ("20 Mar", 2), ("27 Mar", 0)] {
    expect_week_added(tab, button, start)
    expect tab.count(css("#jobs .clashes")) == flags
  }
}

test "when it's too late to put a booking off, a second press in that spot cancels nothing" {
  tab = reopen_after(open_booked(["A"]), until_saturday - 20s)
  tab.focus("Put off a week: A")
  button = tab.bounding_box("Put off a week: A")
  wait(30s)
  for _ in 0..2 {
    press_at(tab, button, :click)
    wait(1s)
  }

  expect job_starts(tab)[0] == "Booked Sat 6 Mar 00:00" and not tab.is_visible("Put off a week: A")
}
