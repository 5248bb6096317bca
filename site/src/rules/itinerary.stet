// A plan as it's shown to a person, with the reason for each of its delays.
import ./calendar { Span }
import ./cluster { BookedStep, Cluster, Freeze, Server, Work, end_of, is_for }
import ./crowding { can_start, has_no_spare, is_crowded }
import ./openings { Openings, fits_pattern }
import ./plan { Plan, Planner, Step, is_prompt, is_safe, is_wait, turn_after }
import ./week { Access, painted }

// `waiting` runs from when the server's turn came until its work starts. `held_by` has the freezes
// that took away a window in that time, and `gave_way_to` has the booked steps that did.
pub data Leg {
  server: Server,
  waiting: Span,
  working: Span,
  undoing: Span,
  held_by: List<Freeze>,
  gave_way_to: List<BookedStep>,
}

pub data Itinerary { plan: Plan, legs: List<Leg> }

// Whether a leg shows this step's server and hours.
spec fn shows(cluster: Cluster, work: Work, step: Step, leg: Leg) -> Bool {
  leg.server == cluster.servers[step.server]
    and leg.waiting.until == step.start
    and leg.working.from == step.start
    and leg.working.until == step.start + work.hours
    and leg.undoing.from == step.start + work.hours
    and leg.undoing.until == step.start + work.hours + work.undo
}

// Whether the server's week has a window at `start`, and this freeze takes it away.
spec fn spoils(freeze: Freeze, server: Server, work: Work, start: Int) -> Bool {
  is_for(freeze.scope, server)
    and fits_pattern(server.week, work, start)
    and freeze.from < start + work.hours + work.undo
    and start < freeze.until
}

// Whether a leg names just those freezes that spoiled a window while it waited.
spec fn explains(cluster: Cluster, work: Work, leg: Leg) -> Bool {
  leg.held_by == cluster.freezes.filter(freeze => {
    any start in leg.waiting.from..leg.waiting.until { spoils(freeze, leg.server, work, start) }
  })
}

// Whether a booked step has this server at this hour, or one of the copies when none is left.
spec fn blocks(
  openings: Openings,
  earlier: [Step],
  booked: BookedStep,
  server: Server,
  hour: Int,
) -> Bool {
  booked.start <= hour < end_of(booked)
    and (booked.server_id == server.id
      or (booked.work.impact == :downtime and is_crowded(openings, earlier, hour)))
}

// Whether the server's week has a window at `start`, and this booked step takes it away.
spec fn takes(
  openings: Openings,
  earlier: [Step],
  booked: BookedStep,
  server: Server,
  start: Int,
) -> Bool {
  work = openings.work
  fits_pattern(server.week, work, start) and any hour in start..start + work.hours + work.undo {
    blocks(openings, earlier, booked, server, hour)
  }
}

// Whether a leg names just those booked steps that took a window while it waited.
spec fn names_bookings(openings: Openings, earlier: [Step], leg: Leg) -> Bool {
  leg.gave_way_to == openings.cluster.booked.filter(booked => {
    any start in leg.waiting.from..leg.waiting.until {
      takes(openings, earlier, booked, leg.server, start)
    }
  })
}

// Whether what a leg names accounts for every window that its server had to pass up.
spec fn names_every_cause(openings: Openings, earlier: [Step], leg: Leg) -> Bool {
  every start in leg.waiting.from..leg.waiting.until {
    if fits_pattern(leg.server.week, openings.work, start) {
      (any freeze in leg.held_by { spoils(freeze, leg.server, openings.work, start) })
        or any booked in leg.gave_way_to { takes(openings, earlier, booked, leg.server, start) }
    }
  }
}

pub fn Itinerary.of(planner: Planner, arrival: Int) -> Itinerary {
  spec cluster = planner.openings.cluster
  spec work = planner.openings.work
  claim result.plan.arrival == arrival and is_safe(cluster, work, arrival, result.plan.steps)
  claim is_wait(cluster, work, arrival, result.plan.wait())

  // The rows that she follows are that plan's steps, in the same order.
  claim result.legs.size == result.plan.steps.size
  claim every at, leg in result.legs { shows(cluster, work, result.plan.steps[at], leg) }
  claim result.legs[result.legs.size - 1].working.until == result.plan.done()

  // Each waits from when its turn came, and for the reason that it gives.
  claim every at, leg in result.legs {
    leg.waiting.from == turn_after(planner, arrival, result.plan.steps[..at])
  }

  claim every leg in result.legs {
    arrival <= leg.waiting.from <= leg.waiting.until and explains(cluster, work, leg)
  }

  claim every at, leg in result.legs {
    names_bookings(planner.openings, result.plan.steps[..at], leg)
      and names_every_cause(planner.openings, result.plan.steps[..at], leg)
  }

  plan = planner.plan(arrival)
  Itinerary { plan, legs: List.filled_by(plan.steps.size, at => leg(planner, plan, at)) }
}

fn leg(planner: Planner, plan: Plan, at: Size) -> Leg {
  proved require plan.work == planner.openings.work
    and at < plan.steps.size <= planner.openings.cluster.servers.size
  proved require is_prompt(planner, plan.arrival, plan.steps)
  claim shows(planner.openings.cluster, plan.work, plan.steps[at], result)
  claim result.waiting.from == turn_after(planner, plan.arrival, plan.steps[..at])
  claim explains(planner.openings.cluster, plan.work, result)
  claim names_bookings(planner.openings, plan.steps[..at], result)
  claim names_every_cause(planner.openings, plan.steps[..at], result)

  (step, cluster) = (plan.steps[at], planner.openings.cluster)
  server = cluster.servers[step.server]
  turn = planner.next_turn(plan.steps[..at], plan.arrival)
  waiting = Span { from: turn, until: step.start }
  prove every start in turn..step.start {
    if fits_pattern(server.week, plan.work, start) {
      has_a_cause(planner.openings, plan.steps[..at], server, start)
    }
  } by {
    lost_window_has_a_cause(planner.openings, plan.steps[..at], step.server, start)
  }

  Leg {
    server,
    waiting,
    working: Span { from: step.start, until: step.start + plan.work.hours },
    undoing: Span { from: step.start + plan.work.hours, until: step.start + plan.work.length() },
    held_by: cluster.freezes.filter(
      freeze => holds_up(planner.openings, step.server, freeze, waiting)
    ),
    gave_way_to: cluster.booked.filter(
      booked => takes_window(planner.openings, plan.steps[..at], step.server, booked, waiting)
    ),
  }
}

spec fn has_a_cause(openings: Openings, earlier: [Step], server: Server, start: Int) -> Bool {
  (any freeze in openings.cluster.freezes { spoils(freeze, server, openings.work, start) })
    or any booked in openings.cluster.booked { takes(openings, earlier, booked, server, start) }
}

proof fn lost_window_has_a_cause(openings: Openings, earlier: [Step], server: Size, start: Int) {
  require server < openings.cluster.servers.size
  require fits_pattern(openings.cluster.servers[server].week, openings.work, start)
  require not can_start(openings, earlier, server, start)
  claim has_a_cause(openings, earlier, openings.cluster.servers[server], start)
}

fn holds_up(openings: Openings, server: Size, freeze: Freeze, waiting: Span) -> Bool {
  require server < openings.cluster.servers.size
  claim result == any start in waiting.from..waiting.until {
    spoils(freeze, openings.cluster.servers[server], openings.work, start)
  }

  // A step that starts any earlier is over before the freeze begins.
  first_at_risk = max(waiting.from, freeze.from - openings.work.length() + 1)
  freeze.scope.has(openings.cluster.servers[server])
    and openings.next_in_pattern(server, first_at_risk) < min(waiting.until, freeze.until)
}

fn takes_window(
  openings: Openings,
  earlier: [Step],
  server: Size,
  booked: BookedStep,
  waiting: Span,
) -> Bool {
  require server < openings.cluster.servers.size
  claim result == any start in waiting.from..waiting.until {
    takes(openings, earlier, booked, openings.cluster.servers[server], start)
  }

  is_own = booked.server_id == openings.cluster.servers[server].id
  for hour in booked.start..booked.until() {
    first_at_risk = max(waiting.from, hour - openings.work.length() + 1)
    is_wanted = openings.next_in_pattern(server, first_at_risk) < min(waiting.until, hour + 1)
    if is_wanted
        and (is_own or (booked.is_down_at(hour) and has_no_spare(openings, earlier, hour))) {
      return true
    }
  }

  false
}

// Some hours on end that a server's week paints alike.
pub data Stretch { span: Span, access: Access }

pub fn stretches(server: Server, span: Span) -> List<Stretch> {
  claim every stretch in result {
    every hour in stretch.span.from..stretch.span.until {
      painted(server.week, hour) == stretch.access
    }
  }

  // They follow one another, from the span's first hour to its last.
  claim every at in 1..result.size { result[at].span.from == result[at - 1].span.until }
  claim if span.from < span.until {
    result.first()?.span.from == span.from and result.last()?.span.until == span.until
  }

  var found = List<Stretch>()
  for hour in span.from..span.until {
    access = server.week.at(hour)
    if edit found.last() is some(last) and last.access == access {
      last.span.until += 1
    } else {
      found.push(Stretch { span: Span { from: hour, until: hour + 1 }, access })
    }
  }

  found
}
