// A plan as it's shown to a person, with the reason for each of its delays.
import ./calendar { Span }
import ./cluster { Freeze, Server }
import ./plan { Plan, Planner }
import ./week { Access }

// `waiting` runs from when the server's turn came until its work starts. `held_by` is the freeze
// that took away the first window that it could have had.
pub data Leg { server: Server, waiting: Span, working: Span, undoing: Span, held_by: Freeze? }

pub data Itinerary { plan: Plan, legs: List<Leg> }

pub fn Itinerary.of(planner: Planner, arrival: Int) -> Itinerary {
  plan = planner.plan(arrival)
  Itinerary { plan, legs: List.filled_by(plan.steps.size, at => leg(planner, plan, at)) }
}

fn leg(planner: Planner, plan: Plan, at: Size) -> Leg {
  (step, cluster) = (plan.steps[at], planner.openings.cluster)
  server = cluster.servers[step.server]
  turn = planner.next_turn(plan.steps[..at], plan.arrival)
  first_chance = planner.openings.next_in_pattern(step.server, turn)
  first_window = Span { from: first_chance, until: first_chance + plan.work.length() }
  Leg {
    server,
    waiting: Span { from: turn, until: step.start },
    working: Span { from: step.start, until: step.start + plan.work.hours },
    undoing: Span { from: step.start + plan.work.hours, until: step.start + plan.work.length() },
    held_by: cluster.freezes.first_where(freeze => {
      freeze.scope.has(server) and freeze.span().overlap(first_window) is not none
    }),
  }
}

// Some hours on end that a server's week paints alike.
pub data Stretch { span: Span, access: Access }

pub fn stretches(server: Server, span: Span) -> List<Stretch> {
  var found = List<Stretch>()
  for hour in span.from..span.until {
    access = server.week.at(hour)
    if edit found.last() is some(last) and last.access == access {
      last.span.until += 1
    } else {
      found.push(Stretch { span: Span { from: hour, until: hour + 1 }, access })
    }
  }

  found
}
