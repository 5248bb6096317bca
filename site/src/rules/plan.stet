// Takes a job through the standbys and then the main server, and proves that the plan is safe.
import ./calendar { Present, Span }
import ./cluster { Cluster, Work, down_at, fits, max_servers }
import ./crowding { has_copy, is_next_start }
import ./openings { Openings, has_window, never_fits }
import ./order { Order }
import ./rivals
import ./search

// `server` is a position in the cluster's servers.
pub data Step { key server: Size, start: Int }

// The steps are in the order in which they start.
pub data Plan { arrival: Int, work: Work, steps: List<Step> } where steps.size > 0

// When the last step's work ends. Its undo time is only used if it goes wrong.
pub fn Plan.done(self) -> Int { @steps[@steps.size - 1].start + @work.hours }

pub fn Plan.wait(self) -> Int { @done() - @arrival }

// From the arrival until the last step's undo time is over.
pub fn Plan.span(self) -> Span { Span { from: @arrival, until: @done() + @work.undo } }

// The number of servers that are being worked on at this hour, or are held for an undo.
pub spec fn held_at(work: Work, steps: [Step], hour: Int) -> Int {
  steps.count(step => step.start <= hour < step.start + work.hours + work.undo)
}

// Whether these steps take down no copy that a booking needs. The bookings may have too many down
// by themselves, and a plan then only has to keep out of those hours.
pub spec fn leaves_booked_copies(cluster: Cluster, work: Work, steps: [Step]) -> Bool {
  work.impact != :downtime or every hour: Int {
    held_at(work, steps, hour) <= max(0, cluster.spare - down_at(cluster.booked, hour))
  }
}

// Every rule that a plan has to keep.
pub spec fn is_safe(cluster: Cluster, work: Work, arrival: Int, steps: [Step]) -> Bool {
  main = cluster.servers.size - 1

  // Each server gets one step.
  steps.size == cluster.servers.size
    and (every server in 0..cluster.servers.size {
      any step in steps { step.server == server }
    })
    // No step comes before the arrival, and each has one window for itself and its undo time.
    and (every step in steps {
      step.start >= arrival and fits(cluster, work, step.server, step.start)
    })
    // The main server goes last, once every standby's undo time is over.
    and steps[main].server == main
    and (every step in steps[..main] { step.start + work.hours + work.undo <= steps[main].start })
    // No more copies are ever down than the cluster can spare, counting those that are booked.
    and leaves_booked_copies(cluster, work, steps)
}

// Checks a plan that was made earlier, against the cluster and the time as they are now.
pub fn is_still_safe(cluster: Cluster, work: Work, present: Present, steps: [Step]) -> Bool {
  claim result == is_safe(cluster, work, present.now, steps)

  if steps.size != cluster.servers.size { return false }
  for server in 0..cluster.servers.size {
    if not steps.any(step => step.server == server) { return false }
  }

  main = cluster.main()
  steps.all(step => step.start >= present.now and cluster.has_room(work, step.server, step.start))
    and steps[main].server == main
    and steps[..main].all(step => step.start + work.length() <= steps[main].start)
    and (work.impact != :downtime or has_enough_copies(cluster, work, steps))
}

fn has_enough_copies(cluster: Cluster, work: Work, steps: [Step]) -> Bool {
  proved require work.impact == :downtime
  claim result == leaves_booked_copies(cluster, work, steps)

  for at, step in steps {
    invariant every done in steps[..at] {
      every hour in done.start..done.start + work.hours + work.undo {
        held_at(work, steps, hour) + down_at(cluster.booked, hour) <= cluster.spare
      }
    }

    for hour in step.start..step.start + work.length() {
      own_down = steps.count(other => other.start <= hour < other.start + work.length())
      booked_down = cluster.booked.count(booked => booked.is_down_at(hour))
      if own_down + booked_down > cluster.spare { return false }
    }
  }

  true
}

// Whether no safe plan at all starts the main server before this hour.
pub spec fn is_soonest(cluster: Cluster, work: Work, arrival: Int, main_start: Int) -> Bool {
  every steps: List<Step> {
    if is_safe(cluster, work, arrival, steps) { steps[steps.size - 1].start >= main_start }
  }
}

// Whether some safe plan has the work done this long after it arrives, and none has it done sooner.
pub spec fn is_wait(cluster: Cluster, work: Work, arrival: Int, wait: Int) -> Bool {
  main_start = arrival + wait - work.hours
  is_soonest(cluster, work, arrival, main_start) and any steps: List<Step> {
    is_safe(cluster, work, arrival, steps) and steps[steps.size - 1].start == main_start
  }
}

// Whether there's no safe plan, whenever the work arrives and however long it waits.
pub spec fn has_no_plan(cluster: Cluster, work: Work) -> Bool {
  every arrival: Int {
    every steps: List<Step> { not is_safe(cluster, work, arrival, steps) }
  }
}

// `at_once` is how many steps may be under way together.
pub type Planner { pub readonly openings: Openings, pub readonly at_once: Size }
  claim @at_once >= 1
  claim if @openings.work.impact == :downtime { @at_once == @openings.cluster.spare }
  claim if @openings.work.impact != :downtime { @at_once == max_servers }

// How many steps may be under way at this hour, once the bookings have had their copies.
pub spec fn places_at(planner: Planner, hour: Int) -> Int {
  claim 0 <= result <= planner.at_once

  if planner.openings.work.impact != :downtime { return planner.at_once }
  max(0, planner.at_once - down_at(planner.openings.cluster.booked, hour))
}

pub spec fn keeps_to_places(planner: Planner, steps: [Step]) -> Bool {
  every hour: Int {
    held_at(planner.openings.work, steps, hour) <= places_at(planner, hour)
  }
}

// Returns none if the work never fits.
pub fn Planner.of(cluster: Cluster, work: Work) -> Planner? {
  claim (result is not none)
    == ((work.impact != :downtime or cluster.spare > 0)
      and every server in cluster.servers { has_window(server.week, work) })
  claim if result is some(planner) {
    planner.openings.cluster == cluster and planner.openings.work == work
  }

  claim if result is none {
    (work.impact == :downtime and cluster.spare == 0)
      or any server in 0..cluster.servers.size { never_fits(cluster, work, server) }
  }

  claim if result is none { has_no_plan(cluster, work) }

  // A server on reduced service is still up, so it doesn't use up a spare copy.
  at_once = if work.impact == :downtime { cluster.spare } else { max_servers }
  if at_once == 0 {
    // Any plan at all would have a copy down as its first step starts.
    prove every steps: List<Step> {
      if steps.size > 0 { held_at(work, steps, steps[0].start) >= 1 }
    }

    return none
  }

  Planner { openings: try Openings.of(cluster, work), at_once }
}

pub fn Planner.plan(self, arrival: Int) -> Plan {
  claim result.arrival == arrival and result.work == @openings.work
  claim terminates
  claim is_safe(@openings.cluster, @openings.work, arrival, result.steps)
  claim is_in_order(result.steps) and is_prompt(self, arrival, result.steps)
  claim is_soonest(
    @openings.cluster,
    @openings.work,
    arrival,
    result.steps[result.steps.size - 1].start,
  )

  main = @openings.cluster.main()
  var steps = @place_standbys(search.best_order(self, arrival), arrival)
  start = crowding.next_start(@openings, steps, main, @next_turn(steps, arrival))
  proof rivals.main_is_soonest(self, arrival, steps, start)
  steps.push(Step { server: main, start })
  Plan { arrival, work: @openings.work, steps }
}

// Starts each standby as soon as its turn has come, and it has a window that the bookings leave it.
fn Planner.place_standbys(self, order: Order, arrival: Int) -> List<Step> {
  require order.standbys.size == @openings.cluster.main()
  spec work = @openings.work
  claim result.size == order.standbys.size
  claim every at, step in result { step.server == order.standbys[at] }
  claim every step in result {
    step.start >= arrival and fits(@openings.cluster, work, step.server, step.start)
  }

  claim is_in_order(result) and is_prompt(self, arrival, result)
  claim keeps_to_places(self, result)

  var steps = List<Step>()
  for server in order.standbys {
    invariant is_in_order(steps) and keeps_to_places(self, steps)

    turn = @next_turn(steps, arrival)
    step = Step { server, start: crowding.next_start(@openings, steps, server, turn) }
    proof takes_a_place(self, steps, step)
    steps.push(step)
  }

  steps
}

// The soonest that another server can follow these steps. All steps are equally long, so a place
// comes free when the step that's `at_once` back has ended. The main server waits for them all.
pub fn Planner.next_turn(self, steps: [Step], arrival: Int) -> Int {
  claim result == turn_after(self, arrival, steps)
  claim if is_in_order(steps) {
    every step in steps { step.start <= result }
  }

  last = steps.last() else return arrival
  places = if steps.size == @openings.cluster.main() { 1 } else { @at_once }
  if steps.size < places { return last.start }
  max(last.start, steps[steps.size - places].start + @openings.work.length())
}

// When the turn comes of whichever server follows these steps.
pub spec fn turn_after(planner: Planner, arrival: Int, steps: [Step]) -> Int {
  if steps.size == planner.openings.cluster.main() {
    main_turn(planner, arrival, steps)
  } else {
    standby_turn(planner, arrival, steps)
  }
}

// When the turn comes of the standby that follows these steps.
pub spec fn standby_turn(planner: Planner, arrival: Int, steps: [Step]) -> Int {
  work = planner.openings.work
  last = steps.last() else return arrival
  if steps.size < planner.at_once { return last.start }
  max(last.start, steps[steps.size - planner.at_once].start + work.hours + work.undo)
}

// When the main server's turn comes, after all the standbys' steps.
pub spec fn main_turn(planner: Planner, arrival: Int, steps: [Step]) -> Int {
  last = steps.last() else return arrival
  last.start + planner.openings.work.hours + planner.openings.work.undo
}

// Whether each of these servers takes the first window that it has once its turn has come.
pub spec fn is_prompt(planner: Planner, arrival: Int, steps: [Step]) -> Bool {
  every at, step in steps {
    is_next_start(
      planner.openings,
      steps[..at],
      step.server,
      turn_after(planner, arrival, steps[..at]),
      step.start,
    )
  }
}

pub spec fn is_in_order(steps: [Step]) -> Bool {
  every later in 0..steps.size {
    every earlier in 0..later { steps[earlier].start <= steps[later].start }
  }
}

// A step has a place if it waits for its turn, and for the bookings to leave it a copy.
pub proof fn takes_a_place(planner: Planner, steps: [Step], next: Step) {
  spec work = planner.openings.work

  require is_in_order(steps) and keeps_to_places(planner, steps)
  require has_copy(planner.openings, steps, next.start)
  require if steps.size >= planner.at_once {
    steps[steps.size - planner.at_once].start + work.hours + work.undo <= next.start
  }

  claim keeps_to_places(planner, steps + [next])

  stays_within(work, steps, next, planner.at_once)
}

// When a step starts after the one that's `limit` back has ended, only those in between can
// overlap it.
proof fn stays_within(work: Work, steps: [Step], next: Step, limit: Int) {
  require limit >= 1 and is_in_order(steps)
  require every hour: Int { held_at(work, steps, hour) <= limit }
  require if steps.size >= limit {
    steps[steps.size - limit].start + work.length() <= next.start
  }

  claim every hour: Int { held_at(work, steps + [next], hour) <= limit }

  ended = max(0, steps.size - limit + 1)
  prove every hour: Int { held_at(work, steps + [next], hour) <= limit } by {
    // The first part has all ended by the time that the next step starts, and the rest is too few.
    prove steps == steps[..ended] + steps[ended..]
    prove if hour >= next.start { held_at(work, steps[..ended], hour) == 0 }
  }
}
