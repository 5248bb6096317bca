// Small clusters for the tests of the rules. Their hours count from the calendar's first Monday.
import ./calendar { Hour }
import ./cluster { Cluster, Freeze, Scope, Server, Spare, UndoHours, Work, WorkHours }
import ./week { Access, Week }

// Each window is its first hour and its length.
pub fn week_with(windows: [(Int, Int)], access: Access = :free) -> Week {
  var week = Week.filled(:untouchable)
  for (from, length) in windows {
    for hour in from..from + length { week.hours[hour % 168] = access }
  }

  week
}

// The last week is the main server's. A server's id is its position plus 10, so that a test
// notices if the two are confused.
pub fn cluster_of(weeks: [Week], spare: Spare = 1, freezes: List<Freeze> = []) -> Cluster {
  servers = List.filled_by(weeks.size, at => {
    Server { id: at + 10, name: "db-{at}", team: "", week: weeks[at] }
  })

  Cluster { servers, spare, freezes }
}

pub fn freeze(from: Hour, until: Hour, scope: Scope = :everywhere) -> Freeze {
  Freeze { id: 100 + from, name: "Freeze", scope, from, until }
}

pub fn downtime(hours: WorkHours, undo: UndoHours) -> Work {
  Work { impact: :downtime, hours, undo }
}
