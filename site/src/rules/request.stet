// What to ask a team for when some work has no window.
import ./calendar { Span, weekly_text }
import ./cluster { Server, Work }
import ./week { Impact, permits, week_hours }

// Some more hours of one server's week. They're in order, and may run on past Sunday.
pub data Request { server_id: Int, hours: List<Int>, impact: Impact }

// Names the hours, with neighbors joined, as in "Sun 01:00–02:00, Sun 05:00–07:00".
pub fn Request.hours_text(self) -> Text {
  var spans = List<Span>()
  for hour in @hours {
    if edit spans.last() is some(last) and last.until == hour {
      last.until += 1
    } else {
      spans.push(Span { from: hour, until: hour + 1 })
    }
  }

  spans.map(weekly_text).join(", ")
}

// The fewest hours that would give this server a window for the work, or none if it has one. Of
// two that are as few, it takes the one that has fewer untouchable hours.
pub fn shortfall(server: Server, work: Work) -> Request? {
  length = min(work.length(), week_hours)
  var best = List<Int>(), best_cost = (Int.max_value(), 0)
  for start in 0..week_hours {
    var missing = List<Int>()
    for hour in start..start + length {
      if not permits(server.week.at(hour), work.impact) { missing.push(hour) }
    }

    if missing.is_empty() { return none }
    cost = (Int(missing.size), Int(missing.count(hour => server.week.at(hour) == :untouchable)))
    if cost < best_cost { (best, best_cost) = (missing, cost) }
  }

  Request { server_id: server.id, hours: best, impact: work.impact }
}
