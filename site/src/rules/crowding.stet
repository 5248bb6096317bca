// Finds the next start at which a copy can be spared too. A booked step that's down uses one up,
// whichever server it's on, so that depends on the bookings and on the plan's own steps so far.
import ./cluster { down_at, fits }
import ./openings { Openings }
import ./plan { Step, held_at }

// Whether bookings have a copy down at this hour, and they and these steps leave none to spare.
pub spec fn is_crowded(openings: Openings, steps: [Step], hour: Int) -> Bool {
  booked_down = down_at(openings.cluster.booked, hour)
  openings.work.impact == :downtime
    and booked_down > 0
    and booked_down + held_at(openings.work, steps, hour) >= openings.cluster.spare
}

// Whether this server's step fits at `start`, and has a copy to spare for all of its hours.
pub spec fn can_start(openings: Openings, steps: [Step], server: Size, start: Int) -> Bool {
  fits(openings.cluster, openings.work, server, start)
    and every hour in start..start + openings.work.hours + openings.work.undo {
      not is_crowded(openings, steps, hour)
    }
}

// Whether `start` is the first hour, from `from` on, at which this server can follow these steps.
pub spec fn is_next_start(
  openings: Openings,
  steps: [Step],
  server: Size,
  from: Int,
  start: Int,
) -> Bool {
  start >= from
    and can_start(openings, steps, server, start)
    and every earlier in from..start { not can_start(openings, steps, server, earlier) }
}

pub fn next_start(openings: Openings, steps: [Step], server: Size, from: Int) -> Int {
  require server < openings.cluster.servers.size
  proved require every step in steps { step.start <= from }
  claim is_next_start(openings, steps, server, from, result)
  claim terminates

  var start = from
  loop {
    start = openings.next_start(server, start)
    hour = crowded_hour(openings, steps, start) else return start
    start = first_end(openings, steps, hour)
  }
}

pub fn has_no_spare(openings: Openings, steps: [Step], hour: Int) -> Bool {
  claim result == is_crowded(openings, steps, hour)

  booked_down = openings.cluster.booked.count(booked => booked.is_down_at(hour))
  own_down = steps.count(step => step.start <= hour < step.start + openings.work.length())
  openings.work.impact == :downtime
    and booked_down > 0
    and booked_down + own_down >= openings.cluster.spare
}

// An hour in which a step at `start` would take down a copy too many. The earlier steps have all
// begun by then, so it's enough to look at the first hour that it shares with each booked one.
fn crowded_hour(openings: Openings, steps: [Step], start: Int) -> Int? {
  proved require every step in steps { step.start <= start }
  spec end = start + openings.work.hours + openings.work.undo
  claim match result {
    some(hour) => start <= hour < end and is_crowded(openings, steps, hour)
    none => every hour in start..end { not is_crowded(openings, steps, hour) }
  }

  for booked in openings.cluster.booked {
    hour = max(start, booked.start)
    is_shared = hour < start + openings.work.length() and booked.is_down_at(hour)
    if is_shared and has_no_spare(openings, steps, hour) { return hour }
  }

  none
}

// When the first of the copies that are down in a crowded hour comes back.
fn first_end(openings: Openings, steps: [Step], hour: Int) -> Int {
  proved require is_crowded(openings, steps, hour)
  claim result > hour and every later in hour..result { is_crowded(openings, steps, later) }

  var end = Int.max_value()
  for booked in openings.cluster.booked {
    if booked.is_down_at(hour) { end = min(end, booked.until()) }
  }

  for step in steps {
    until = step.start + openings.work.length()
    if until > hour { end = min(end, until) }
  }

  end
}
