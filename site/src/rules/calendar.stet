// Time is a count of whole hours in UTC, where every day has 24 of them. The count starts on
// Monday, 1 January of the year 1, so an hour's remainder by 168 is its slot in the week.
import time { Date, DayNumber }
import zone

const days_before_1970 = 719_162
const hour_ms = 3_600_000

// Dates and weekdays repeat exactly after this many hours.
const four_centuries = 146_097 * 24

// This reaches to the end of the year 9999, as a Date does.
pub type Hour = Int where 0 <= it < 87_649_416

// The hours that begin with `from`, and stop short of `until`.
pub data Span { from: Int, until: Int }

pub fn Span.has(self, hour: Int) -> Bool { @from <= hour < @until }

pub fn Span.length(self) -> Int { @until - @from }

// The hours that are in both spans, if there are any.
pub fn Span.overlap(self, other: Span) -> Span? {
  claim every hour: Int {
    (result is some(both) and both.from <= hour < both.until)
      == (@from <= hour < @until and other.from <= hour < other.until)
  }

  claim if result is some(both) { both.from < both.until }

  (from, until) = (max(@from, other.from), min(@until, other.until))
  if from < until { Span { from, until } } else { none }
}

// The first whole hour that isn't before this moment.
pub fn hour_from(moment: Moment) -> Int {
  claim 0 <= (result - days_before_1970 * 24) * 3_600_000 - moment.ms() < 3_600_000

  moment.ms().ceil_div(hour_ms) + days_before_1970 * 24
}

// The hour that this moment is in.
pub fn hour_during(moment: Moment) -> Int {
  claim 0 <= moment.ms() - (result - days_before_1970 * 24) * 3_600_000 < 3_600_000

  moment.ms().floor_div(hour_ms) + days_before_1970 * 24
}

// The time, in whole hours. `this_hour` is the one that's under way, and `now` is the first whose
// start hasn't passed. They're only the same on the stroke of the hour. They're easily swapped, so
// whatever needs the time takes a whole Present, and picks its own.
pub data Present { this_hour: Int, now: Int } where this_hour <= now <= this_hour + 1

pub fn Present.at(moment: Moment) -> Present {
  spec ms = moment.ms() + days_before_1970 * 24 * 3_600_000
  claim every hour: Int {
    (hour < result.now) == (hour * 3_600_000 < ms)
      and (result.this_hour < hour) == (ms < hour * 3_600_000)
  }

  Present { this_hour: hour_during(moment), now: hour_from(moment) }
}

pub fn hour_of(date: Date, hour_of_day: Int) -> Hour? {
  // A dated hour meets the weekly pattern on its own weekday, at its own time of day.
  claim if date.year >= 1 and 0 <= hour_of_day < 24 {
    result is some(hour) and hour % 168 == (date.weekday() - 1) * 24 + hour_of_day
  }

  claim if 0 <= hour_of_day < 24 and result is some(hour) { date_of(hour) == date }

  Hour.of((date.day_number() + days_before_1970) * 24 + hour_of_day)
}

pub fn date_of(hour: Hour) -> Date {
  Date.from_day_number(DayNumber(hour / 24 - days_before_1970))
}

fn format(pattern: Str, hour: Int) -> Text {
  // A plan can run on past the year 9999, where `zone.format` stops. `year_of` has its true year.
  shown = Hour.of(hour) else hour - four_centuries
  ms = (shown - days_before_1970 * 24) * hour_ms
  zone.format(pattern, Moment.checked_from_ms(ms) else panic("the hour is off the calendar"))
}

pub fn clock_text(hour: Int) -> Text { "{(hour % 24).zero_pad(2)}:00" }

pub fn weekday_text(hour: Int) -> Text { format("%a", hour) }

pub fn day_text(hour: Int) -> Text { format("%-d %b", hour) }

fn year_of(hour: Int) -> Int {
  on_calendar = Hour.of(hour) else return date_of(Hour(hour - four_centuries)).year + 400
  date_of(on_calendar).year
}

// The year is left out only if it's the present one.
pub fn time_text(hour: Int, present: Present) -> Text {
  year = if year_of(hour) == year_of(present.this_hour) { "" } else { " {year_of(hour)}" }
  "{format("%a %-d %b", hour)}{year} {clock_text(hour)}"
}

// Names some dated hours, and leaves out the times if they're whole days.
pub fn dated_text(span: Span) -> Text {
  (first, last) = (format("%a %-d %b %Y", span.from), format("%a %-d %b %Y", span.until - 1))
  if span.from % 24 == 0 and span.until % 24 == 0 {
    return if first == last { first } else { "{first} – {last}" }
  }

  (start, end) = (clock_text(span.from), end_text(span.until))
  if first == last { "{first}, {start}–{end}" } else { "{first}, {start} – {last}, {end}" }
}

// Names some hours of the weekly pattern, as in "Sun 02:00–05:00" or "Sun 23:00–Mon 01:00".
pub fn weekly_text(span: Span) -> Text {
  start = "{weekday_text(span.from)} {clock_text(span.from)}"
  if span.from / 24 == (span.until - 1) / 24 { return "{start}–{end_text(span.until)}" }
  "{start}–{weekday_text(span.until)} {clock_text(span.until)}"
}

// A stretch that runs to midnight ends at 24:00, so that it stays in its own day.
pub fn end_text(hour: Int) -> Text {
  if hour % 24 == 0 { "24:00" } else { clock_text(hour) }
}

pub fn length_text(hours: Int) -> Text {
  match (hours / 24, hours % 24) {
    (0, rest) => "{rest} h"
    (days, 0) => "{days} d"
    (days, rest) => "{days} d {rest} h"
  }
}
