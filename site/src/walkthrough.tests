// Follows README.md's walk through the example, whose figures have to hold on any day.
import test_tabs { BrowserTab, css, open_blank_tab, wait }
import ./page_helpers { booking_effect, copied_schedule, until_saturday, worst_wait }

with test_tabs

// The clock starts on a Monday at 09:00. These reach each day of the week, a Saturday's window,
// both sides of the hour at which the example moves on a week, and a week that ends a year.
const visits: List<Duration> = [
  0m,
  24h + 30m,
  48h,
  72h,
  96h,
  until_saturday + 30m,
  158h,
  158h + 30m,
  24h * 302,
]

fn texts(tab: BrowserTab, selector: Str) -> List<Text> { tab.texts(css(selector)) }

test "the walk through the example shows the figures that README.md gives, on any day" {
  set_time_limit(2m)
  tab = open_blank_tab()
  wait(visits[each(0..visits.size)])
  tab.visit("/")
  worst = worst_wait(tab)
  expect worst.starts_with("14 d 23 h if it arrives Sat ") and worst.ends_with(" 05:00")
  expect texts(tab, "#plan td")[10..12]
    == ["orders-main", "Waits 11 d 22 h, held up by “Product launch”"]
  expect texts(tab, "#worst-wait dd")[0] == "7 d 23 h"
  expect texts(tab, "#stuck-jobs .answer") == ["2 of 4"]

  expect texts(tab, "#best-hour .answer") == ["Thu 02:00–03:00 on orders-main"]
  expect texts(tab, "#best-hour .gain")[0].starts_with("Ask Checkout ")
  tab.click("Paint it in")
  expect worst_wait(tab).starts_with("9 d 1 h ")

  tab.type("Work to chart", "Swap disks")
  expect texts(tab, "#plan hgroup p")[0].ends_with(", 14 d 2 h later.")
  expect booking_effect(tab) == "The patch's worst wait would stay at 9 d 1 h."
  tab.click("Book this plan")
  booked = copied_schedule(tab)
  tab.press_in("Put off a week: Swap disks", "enter")
  put_off = copied_schedule(tab)
  expect put_off != booked
  for line in [booked, put_off] {
    expect line.starts_with("Sat ") and line.contains(" 00:00 to Sat ")
    expect line.contains(" 06:00 UTC, orders-dr: Swap disks ")
  }

  for _ in 0..3 { tab.click("Undo") }
  expect worst_wait(tab) == worst and tab.is_disabled("Undo")
}
