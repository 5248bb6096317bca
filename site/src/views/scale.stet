// The geometry that the chart and the timeline share.
import ../rules/calendar { Span }
import ../rules/week { week_hours }

// How far along the span an hour is, as a percentage.
pub fn along(span: Span, hour: Int) -> F64 { F64(hour - span.from) * 100.0 / F64(span.length()) }

pub fn share(span: Span, part: Span) -> F64 { F64(part.length()) * 100.0 / F64(span.length()) }

// A round number of hours that cuts this length into no more than `parts`.
pub fn tick_step(length: Int, parts: Int) -> Int {
  for step in [1, 2, 3, 6, 12, 24, 48, 96] {
    if step * parts >= length { return step }
  }

  length.ceil_div(parts * week_hours) * week_hours
}

// The hours in the span that are multiples of the step, and so are midnights or Mondays.
pub fn ticks(span: Span, step: Int) -> List<Int> {
  first = span.from.ceil_div(step)
  List.filled_by(Size(span.until.ceil_div(step) - first), at => (first + at) * step)
}

// An SVG path through the waits, with the arrivals across and zero at the bottom, which is `top`
// down. A wait falls steadily until a window is missed, so only the corners need a point.
pub fn outline(waits: [Int], top: Int) -> Text {
  var points = List<Text>()
  for at, wait in waits {
    is_on_a_line = 0 < at < waits.size - 1 and waits[at - 1] - wait == wait - waits[at + 1]
    if not is_on_a_line { points.push("{at},{top - wait}") }
  }

  "M{points.join(" ")}"
}

expect outline([4, 3, 2, 9, 8, 7], 10) == "M0,6 2,8 3,1 5,3"
expect [8, 9, 359, 1400].map(length => tick_step(length, 4)) == [2, 3, 96, 504]
expect ticks(Span { from: 10, until: 72 }, 24) == [24, 48]
expect ticks(Span { from: 1, until: 3 }, 24).is_empty()
