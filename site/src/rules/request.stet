// What to ask a team for when some work has no window.
import ./calendar { Span, weekly_text }
import ./cluster { Server, Work }
import ./openings { fits_pattern, has_window }
import ./week { Impact, Week, painted, permits, week_hours }

// Some more hours of one server's week. They're in order, and may run on past Sunday.
pub data Request { server_id: Int, hours: List<Int>, impact: Impact }

// Names the hours, with neighbors joined, as in "Sun 01:00–02:00, Sun 05:00–07:00".
pub fn Request.hours_text(self) -> Text {
  var spans = List<Span>()
  for hour in @hours {
    if edit spans.last() is some(last) and last.until == hour {
      last.until += 1
    } else {
      spans.push(Span { from: hour, until: hour + 1 })
    }
  }

  spans.map(weekly_text).join(", ")
}

// The hours that a window would lack if it began at `start`. A week's worth is all there is to ask.
spec fn lacking(week: Week, work: Work, start: Int) -> [Int] {
  range_list(start, start + min(work.hours + work.undo, week_hours))
    .filter(hour => not permits(painted(week, hour), work.impact))
}

proof fn lacks_nothing(week: Week, work: Work, start: Int) {
  claim lacking(week, work, start).is_empty() == fits_pattern(week, work, start)

  if lacking(week, work, start).is_empty() {
    hours = range_list(start, start + min(work.hours + work.undo, week_hours))
    prove every hour in start..start + work.hours + work.undo {
      permits(painted(week, hour), work.impact)
    } by {
      prove painted(week, hour) == painted(week, hours[(hour - start) % week_hours])
    }
  }
}

// The fewest hours that would give this server a window for the work, or none if it has one. Of
// two that are as few, it takes the one that has fewer untouchable hours.
pub fn shortfall(server: Server, work: Work) -> Request? {
  claim (result is none) == has_window(server.week, work)
  claim if result is some(request) {
    request.server_id == server.id
      and request.impact == work.impact
      and (any start in 0..week_hours { request.hours == lacking(server.week, work, start) })
      and every start in 0..week_hours {
        request.hours.size <= lacking(server.week, work, start).size
      }
  }

  length = min(work.length(), week_hours)
  var best = List<Int>(), best_cost = (Int.max_value(), 0)
  for start in 0..week_hours {
    invariant every earlier in 0..start {
      not fits_pattern(server.week, work, earlier)
        and best.size <= lacking(server.week, work, earlier).size
    }

    invariant best_cost.0 == if start == 0 { Int.max_value() } else { best.size }
    invariant start == 0 or any earlier in 0..start { best == lacking(server.week, work, earlier) }

    var missing = List<Int>()
    for hour in start..start + length {
      invariant missing
        == range_list(start, hour).filter(it => not permits(painted(server.week, it), work.impact))

      if not permits(server.week.at(hour), work.impact) { missing.push(hour) }
    }

    proof lacks_nothing(server.week, work, start)
    if missing.is_empty() { return none }
    cost = (Int(missing.size), Int(missing.count(hour => server.week.at(hour) == :untouchable)))
    if cost < best_cost { (best, best_cost) = (missing, cost) }
  }

  Request { server_id: server.id, hours: best, impact: work.impact }
}
