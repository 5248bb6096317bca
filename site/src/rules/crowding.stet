// Finds the next start at which a copy can be spared too. A booked step that's down uses one up,
// whichever server it's on, so that depends on the bookings and on the plan's own steps so far.
import ./cluster { down_at, end_of, fits, takes_copy }
import ./openings { Openings }
import ./plan { Step, held_at }

// Whether bookings have a copy down at this hour, and they and these steps leave none to spare.
pub spec fn is_crowded(openings: Openings, steps: [Step], hour: Int) -> Bool {
  booked_down = down_at(openings.cluster.booked, hour)
  openings.work.impact == :downtime
    and booked_down > 0
    and booked_down + held_at(openings.work, steps, hour) >= openings.cluster.spare
}

// Whether the bookings leave a copy to spare for all the hours of a step at `start`.
pub spec fn has_copy(openings: Openings, steps: [Step], start: Int) -> Bool {
  every hour in start..start + openings.work.hours + openings.work.undo {
    not is_crowded(openings, steps, hour)
  }
}

pub spec fn can_start(openings: Openings, steps: [Step], server: Size, start: Int) -> Bool {
  fits(openings.cluster, openings.work, server, start) and has_copy(openings, steps, start)
}

// Whether `start` is the first hour, from `from` on, at which this server can follow these steps.
pub spec fn is_next_start(
  openings: Openings,
  steps: [Step],
  server: Size,
  from: Int,
  start: Int,
) -> Bool {
  start >= from
    and can_start(openings, steps, server, start)
    and every earlier in from..start { not can_start(openings, steps, server, earlier) }
}

pub fn next_start(openings: Openings, steps: [Step], server: Size, from: Int) -> Int {
  require server < openings.cluster.servers.size
  proved require every step in steps { step.start <= from }
  claim is_next_start(openings, steps, server, from, result)
  claim terminates

  var start = from
  loop {
    // It only goes round again while some booked step is still to end.
    decreases openings.cluster.booked.sum(booked => max(0, end_of(booked) - start))
    invariant start >= from
    invariant every earlier in from..start { not can_start(openings, steps, server, earlier) }

    start = openings.next_start(server, start)
    hour = crowded_hour(openings, steps, start) else return start
    end = first_end(openings, steps, hour)
    prove every later in start..end { not has_copy(openings, steps, later) } by {
      prove is_crowded(openings, steps, max(later, hour))
    }

    start = end
  }
}

pub fn has_no_spare(openings: Openings, steps: [Step], hour: Int) -> Bool {
  claim result == is_crowded(openings, steps, hour)

  booked_down = openings.cluster.booked.count(booked => booked.is_down_at(hour))
  own_down = steps.count(step => step.start <= hour < step.start + openings.work.length())
  openings.work.impact == :downtime
    and booked_down > 0
    and booked_down + own_down >= openings.cluster.spare
}

// An hour in which a step at `start` would take down a copy too many. The earlier steps have all
// begun by then, so it's enough to look at the first hour that it shares with each booked one.
fn crowded_hour(openings: Openings, steps: [Step], start: Int) -> Int? {
  proved require every step in steps { step.start <= start }
  spec end = start + openings.work.hours + openings.work.undo
  claim match result {
    some(hour) => start <= hour < end and is_crowded(openings, steps, hour)
    none => has_copy(openings, steps, start)
  }

  for booked in openings.cluster.booked {
    hour = max(start, booked.start)
    is_shared = hour < start + openings.work.length() and booked.is_down_at(hour)
    if is_shared and has_no_spare(openings, steps, hour) { return hour }
  }

  prove every hour in start..end { not is_crowded(openings, steps, hour) } by {
    crowding_has_a_start(openings, steps, start, hour)
  }

  none
}

// An hour can only be more crowded than the one before if a booked step begins in it.
proof fn crowding_has_a_start(openings: Openings, steps: [Step], start: Int, hour: Int) {
  require start <= hour and every step in steps { step.start <= start }
  claim if is_crowded(openings, steps, hour) {
    any booked in openings.cluster.booked {
      first = max(start, booked.start)
      first <= hour and takes_copy(booked, first) and is_crowded(openings, steps, first)
    }
  }

  decreases hour - start

  booked = openings.cluster.booked
  if hour > start and every it in booked { not (it.start == hour and takes_copy(it, hour)) } {
    // Nothing begins in this hour, so all that's down in it was down in the one before.
    prove down_at(booked, hour) <= down_at(booked, hour - 1)
    prove held_at(openings.work, steps, hour) <= held_at(openings.work, steps, hour - 1)
    crowding_has_a_start(openings, steps, start, hour - 1)
  }
}

// When the first of the copies that are down in a crowded hour comes back.
fn first_end(openings: Openings, steps: [Step], hour: Int) -> Int {
  proved require is_crowded(openings, steps, hour)
  claim result > hour and every later in hour..result { is_crowded(openings, steps, later) }

  var end = Int.max_value()
  for at, booked in openings.cluster.booked {
    invariant end > hour and every seen in openings.cluster.booked[..at] {
      if takes_copy(seen, hour) { end <= end_of(seen) }
    }

    if booked.is_down_at(hour) { end = min(end, booked.until()) }
  }

  spec booked_end = end
  for at, step in steps {
    invariant hour < end <= booked_end and every seen in steps[..at] {
      seen_end = seen.start + openings.work.hours + openings.work.undo
      seen_end <= hour or end <= seen_end
    }

    until = step.start + openings.work.length()
    if until > hour { end = min(end, until) }
  }

  end
}
