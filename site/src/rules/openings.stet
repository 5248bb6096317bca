// Finds the next hour at which a step fits on a server. The weekly pattern is worked out once, and
// freezes and bookings are stepped over as they're met, so it can look any distance ahead.
import ./cluster { Cluster, Work, end_of, fits, is_booked, is_frozen }
import ./week { Week, painted, permits, week_hours }

// Whether a step would fit if there were no freezes or bookings.
pub spec fn fits_pattern(week: Week, work: Work, start: Int) -> Bool {
  every hour in start..start + work.hours + work.undo { permits(painted(week, hour), work.impact) }
}

pub spec fn has_window(week: Week, work: Work) -> Bool {
  any start in 0..week_hours { fits_pattern(week, work, start) }
}

pub spec fn never_fits(cluster: Cluster, work: Work, server: Size) -> Bool {
  every start: Int { not fits(cluster, work, server, start) }
}

// The first start that fits the pattern, from `hour` on, is `gap` hours later.
spec fn is_gap(week: Week, work: Work, hour: Int, gap: Int) -> Bool {
  gap >= 0
    and fits_pattern(week, work, hour + gap)
    and every start in hour..hour + gap { not fits_pattern(week, work, start) }
}

spec fn are_gaps(week: Week, work: Work, gaps: [Int]) -> Bool {
  gaps.size == week_hours and every slot in 0..week_hours { is_gap(week, work, slot, gaps[slot]) }
}

proof fn pattern_repeats(week: Week, work: Work, a: Int, b: Int) {
  require (a - b).floor_mod(week_hours) == 0
  claim fits_pattern(week, work, a) == fits_pattern(week, work, b)

  prove every hour in a..a + work.length() { painted(week, hour) == painted(week, hour - a + b) }
}

proof fn gap_repeats(week: Week, work: Work, slot: Int, hour: Int, gap: Int) {
  require (hour - slot).floor_mod(week_hours) == 0 and is_gap(week, work, slot, gap)
  claim is_gap(week, work, hour, gap)

  prove every start in hour..hour + gap { not fits_pattern(week, work, start) } by {
    pattern_repeats(week, work, start, start - hour + slot)
  }
}

// A step that doesn't fit in the first week doesn't fit in any.
proof fn fits_no_week(cluster: Cluster, work: Work, server: Size) {
  require server < cluster.servers.size
  require every slot in 0..week_hours { not fits_pattern(cluster.servers[server].week, work, slot) }
  claim never_fits(cluster, work, server)

  prove every start: Int { not fits(cluster, work, server, start) } by {
    pattern_repeats(cluster.servers[server].week, work, start, start.floor_mod(week_hours))
  }
}

// For each slot, the hours until the pattern next has room. It's none if it never has.
fn weekly_gaps(week: Week, work: Work) -> List<Int>? {
  claim (result is not none) == has_window(week, work)
  claim if result is some(gaps) { are_gaps(week, work, gaps) }

  first = try first_start(week, work)
  var gaps = List.filled(week_hours, 0)

  // Sunday night's next start is the first one of the following week.
  var next = first + week_hours
  proof gap_repeats(week, work, 0, week_hours, first)
  for slot in reverse 0..week_hours {
    invariant is_gap(week, work, slot, next - slot)
    invariant every later in slot..week_hours { is_gap(week, work, later, gaps[later]) }

    if week.has_room(slot, work.length(), work.impact) { next = slot }
    gaps[slot] = next - slot
  }

  gaps
}

fn first_start(week: Week, work: Work) -> Int? {
  claim if result is some(first) { first < week_hours and is_gap(week, work, 0, first) }
  claim if result is none {
    every start in 0..week_hours { not fits_pattern(week, work, start) }
  }

  for slot in 0..week_hours {
    if week.has_room(slot, work.length(), work.impact) { return slot }
  }

  none
}

// A cluster in which every server has a window for this work.
pub type Openings { pub readonly cluster: Cluster, pub readonly work: Work, gaps: List<List<Int>> }
  claim @gaps.size == @cluster.servers.size
  claim every at, server in @cluster.servers { are_gaps(server.week, @work, @gaps[at]) }

pub fn Openings.of(cluster: Cluster, work: Work) -> Openings? {
  claim (result is not none) == every server in cluster.servers { has_window(server.week, work) }
  claim if result is some(openings) { openings.cluster == cluster and openings.work == work }

  // It only gives up if there's a server on which the step fits at no hour at all.
  claim if result is none {
    any server in 0..cluster.servers.size { never_fits(cluster, work, server) }
  }

  var gaps = List<List<Int>>()
  for at, server in cluster.servers {
    server_gaps = weekly_gaps(server.week, work) else {
      proof fits_no_week(cluster, work, at)
      return none
    }

    gaps.push(server_gaps)
  }

  Openings { cluster, work, gaps }
}

// Whether `start` is the first hour, from `from` on, at which a step fits on this server.
pub spec fn is_first_start(openings: Openings, server: Size, from: Int, start: Int) -> Bool {
  start >= from
    and fits(openings.cluster, openings.work, server, start)
    and every earlier in from..start { not fits(openings.cluster, openings.work, server, earlier) }
}

pub fn Openings.next_start(self, server: Size, from: Int) -> Int {
  require server < @cluster.servers.size
  claim is_first_start(self, server, from, result)
  claim terminates

  var start = from
  loop {
    // Each time round, it leaves a freeze or a booked step behind.
    decreases @cluster.freezes.count(freeze => freeze.until > start)
      + @cluster.booked.count(booked => end_of(booked) > start)

    // No kind of jump passes over a start that would have done.
    invariant start >= from
    invariant every earlier in from..start { not fits(@cluster, @work, server, earlier) }

    start = @next_in_pattern(server, start)
    start = @thaw(server, start) else @release(server, start) else return start
  }
}

// The next start as it would be with no freezes or bookings.
pub fn Openings.next_in_pattern(self, server: Size, from: Int) -> Int {
  require server < @cluster.servers.size
  claim is_gap(@cluster.servers[server].week, @work, from, result - from)

  slot = from.floor_mod(week_hours)
  gap = @gaps[server][slot]
  proof gap_repeats(@cluster.servers[server].week, @work, slot, from, gap)
  from + gap
}

// If a step at `start` would run into a freeze, this is when that freeze ends.
fn Openings.thaw(self, server: Size, start: Int) -> Int? {
  require server < @cluster.servers.size
  claim match result {
    some(end) => end > start
      and (any freeze in @cluster.freezes { freeze.until == end })
      and every later in start..end { not fits(@cluster, @work, server, later) }
    none => every hour in start..start + @work.length() { not is_frozen(@cluster, server, hour) }
  }

  for freeze in @cluster.freezes {
    is_in_the_way = freeze.from < start + @work.length() and start < freeze.until
    if is_in_the_way and freeze.scope.has(@cluster.servers[server]) {
      prove every later in start..freeze.until { not fits(@cluster, @work, server, later) } by {
        prove is_frozen(@cluster, server, max(later, freeze.from))
      }

      return freeze.until
    }
  }

  none
}

// If a step at `start` would meet a booked one on its server, this is when that one's over.
fn Openings.release(self, server: Size, start: Int) -> Int? {
  require server < @cluster.servers.size
  claim match result {
    some(end) => end > start
      and (any booked in @cluster.booked { end_of(booked) == end })
      and every later in start..end { not fits(@cluster, @work, server, later) }
    none => every hour in start..start + @work.length() { not is_booked(@cluster, server, hour) }
  }

  for booked in @cluster.booked {
    is_in_the_way = booked.start < start + @work.length() and start < booked.until()
    if is_in_the_way and booked.server_id == @cluster.servers[server].id {
      prove every later in start..end_of(booked) { not fits(@cluster, @work, server, later) } by {
        prove is_booked(@cluster, server, max(later, booked.start))
      }

      return booked.until()
    }
  }

  none
}
