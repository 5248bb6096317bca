fn present_at(text: Str) -> Present { Present.at(time.parse(text) else panic("that isn't a time")) }

fn at(text: Str) -> Int { present_at(text).now }

test "an hour's remainder is its slot in the week" {
  expect at("2027-01-04T00:00:00Z") % 168 == 0
  expect at("2027-01-10T23:00:00Z") % 168 == 167
}

test "part of an hour is rounded up, so nothing is planned in the past" {
  today = present_at("2027-01-08T00:00:00Z")
  expect time_text(at("2027-01-08T17:00:00Z"), today) == "Fri 8 Jan 17:00"
  expect time_text(at("2027-01-08T17:00:01Z"), today) == "Fri 8 Jan 18:00"
  expect time_text(at("2027-12-31T23:30:00Z"), today) == "Sat 1 Jan 2028 00:00"
}

test "an hour comes back from its date and its time of day" (hour: Hour) {
  expect hour_of(date_of(hour), hour % 24) == hour
  expect date_of(hour).weekday() == hour % 168 / 24 + 1
}

test "dated hours are named by their last day, and not the one after" {
  eve = at("2027-12-31T00:00:00Z")
  expect [(0, 24), (0, 48), (9, 24), (0, 25)].map(((a, b)) => dated_text(Span {
    from: eve + a,
    until: eve + b,
  }))
    == [
      "Fri 31 Dec 2027",
      "Fri 31 Dec 2027 – Sat 1 Jan 2028",
      "Fri 31 Dec 2027, 09:00–24:00",
      "Fri 31 Dec 2027, 00:00 – Sat 1 Jan 2028, 01:00",
    ]
}

expect weekly_text(Span { from: 146, until: 149 }) == "Sun 02:00–05:00"
expect weekly_text(Span { from: 23, until: 24 }) == "Mon 23:00–24:00"
expect weekly_text(Span { from: 167, until: 169 }) == "Sun 23:00–Mon 01:00"
expect [0, 23, 24, 49].map(length_text) == ["0 h", "23 h", "1 d", "2 d 1 h"]
expect Span { from: 0, until: 5 }.overlap(Span { from: 5, until: 9 }) is none

test "a plan that waits for a freeze in the year 9999 is still shown at its own hours" {
  (eve, present) = (at("9999-12-31T23:00:00Z"), present_at("9999-12-31T23:00:00Z"))
  expect [0, 1, 12, 60 * 24].map(later => time_text(eve + later, present)) == [
    "Fri 31 Dec 23:00",
    "Sat 1 Jan 10000 00:00",
    "Sat 1 Jan 10000 11:00",
    "Tue 29 Feb 10000 23:00",
  ]
}
