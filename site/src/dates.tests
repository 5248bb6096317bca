// Reads the page's dates as a person would, who takes one with no year to be in this year.
import test_tabs { BrowserTab, css, open_tab }
import time
import ./page_helpers { add_freeze }

with test_tabs

const months: List<Text> = [
  "Jan", "Feb", "Mar", "Apr", "May", "Jun", "Jul", "Aug", "Sep", "Oct", "Nov", "Dec",
]

fn moment(text: Str) -> Moment { time.parse(text) else panic("{text} isn't a time") }

// The first time that each match names, as in "Sat 6 Mar 00:00" or "Sat 6 Mar 2032 00:00".
fn times(tab: BrowserTab, selector: Str) -> List<Moment> {
  tab.texts(css(selector)).map(text => {
    words = text.replace(",", "").words().list()
    at = words.find_where(word => months.any(month => month == word))
      else panic("{text} has no date")
    month = (months.find_where(month => month == words[at]) else 0) + 1
    (year, clock) = if words[at + 1].has(':') {
      ("2027", words[at + 1])
    } else {
      (words[at + 1], words[at + 2])
    }

    moment("{year}-{month.zero_pad(2)}-{words[at - 1].pad_start(2, fill: '0')}T{clock}:00Z")
  })
}

test "every time that's shown reads as the hour that it stands for, in whatever year" {
  tab = open_tab("/")
  last_day = each("2027-06-30", "2027-12-31", "2028-03-05", "2032-03-01", "9999-01-01")
  add_freeze(tab, "Long", "2027-03-01", last_day)
  thaw = moment("{last_day}T00:00:00Z") + 24h
  steps = times(tab, "#jobs button.start, #plan hgroup p, #plan td:nth-child(n + 3)")
  expect steps.size == 12 and steps.all(step => thaw <= step < thaw + 24h * 14)

  last = (tab.attribute("Arrival hour", "max") else "").to_int() else panic("the slider has an end")
  tab.type("Arrival hour", "{last}")
  expect times(tab, ".reading, #plan h2")
    == List.filled(2, moment("2027-03-01T09:00:00Z") + 1h * last)
}

test "a worst arrival that's next year is shown with its year" {
  tab = open_tab("/")
  add_freeze(tab, "Long", "2028-02-01", "2028-03-01")
  expect times(tab, "#worst-wait .answer") == [moment("2028-01-29T05:00:00Z")]
}
