// Why the search can't miss a sooner plan. Nothing here runs.
//
// A rival is any way at all of placing the standbys, in any order and with any gaps. If a rival
// beats a deadline, it still does when its earliest step is moved up to the first window that's
// open to it. So a rival can be turned, a step at a time, into an order that the search tries.
import ./cluster { fits }
import ./crowding { can_start, has_copy, is_next_start }
import ./order { Order }
import ./plan {
  Planner, Step, held_at, is_in_order, is_prompt, is_soonest, main_turn, places_at, standby_turn,
  takes_a_place,
}

// Whether this server is a standby that has none of these steps.
spec fn is_left(planner: Planner, steps: [Step], server: Size) -> Bool {
  server < planner.openings.cluster.main() and every step in steps { step.server != server }
}

// The number of standbys that are left after these steps, and that the rival holds at this hour.
spec fn left_held_at(planner: Planner, steps: [Step], rival: [Step], hour: Int) -> Int {
  rival.count(step => is_left(planner, steps, step.server) and holds(planner, step, hour))
}

spec fn holds(planner: Planner, step: Step, hour: Int) -> Bool {
  step.start <= hour < step.start + planner.openings.work.hours + planner.openings.work.undo
}

// Whether every standby starts before the deadline, when these steps come first and those that are
// left take their steps from the rival.
spec fn beats(planner: Planner, arrival: Int, steps: [Step], rival: [Step], deadline: Int) -> Bool {
  (cluster, work) = (planner.openings.cluster, planner.openings.work)
  soonest = steps.last()?.start else arrival
  is_in_order(steps)
    and (every step in steps { step.start < deadline })
    and (every standby in 0..cluster.main() {
      any step in rival { step.server == standby }
    })
    and (every step in rival {
      if is_left(planner, steps, step.server) {
        soonest <= step.start < deadline and fits(cluster, work, step.server, step.start)
      }
    })
    and every hour: Int {
      held_at(work, steps, hour) + left_held_at(planner, steps, rival, hour)
        <= places_at(planner, hour)
    }
}

// A rival can't start a standby before its turn, when every place is still taken, nor in hours
// that these steps and the bookings leave no copy for.
proof fn waits_for_turn(
  planner: Planner,
  arrival: Int,
  steps: [Step],
  rival: [Step],
  deadline: Int,
  step: Step,
) {
  require beats(planner, arrival, steps, rival, deadline)
  require rival.has(step) and is_left(planner, steps, step.server)
  claim step.start >= standby_turn(planner, arrival, steps)
  claim can_start(planner.openings, steps, step.server, step.start)

  if step.start < standby_turn(planner, arrival, steps) {
    ended = steps.size - planner.at_once
    prove held_at(planner.openings.work, steps[ended..], step.start) == planner.at_once
  }
}

// Placing a standby takes its own step out of what's left of the rival.
proof fn gives_up_step(planner: Planner, steps: [Step], next: Step, rival: [Step], hour: Int) {
  require is_left(planner, steps, next.server)
  claim left_held_at(planner, steps + [next], rival, hour)
      + Int(any own in rival { own.server == next.server and holds(planner, own, hour) })
    <= left_held_at(planner, steps, rival, hour)

  if rival.size > 0 {
    gives_up_step(planner, steps, next, rival[..rival.size - 1], hour)
  }
}

spec fn is_earliest(planner: Planner, steps: [Step], rival: [Step], first: Step) -> Bool {
  rival.has(first) and is_left(planner, steps, first.server) and every step in rival {
    if is_left(planner, steps, step.server) { first.start <= step.start }
  }
}

// The next step may be the rival's earliest one moved up, or any that's over before that starts.
proof fn still_beats(
  planner: Planner,
  arrival: Int,
  steps: [Step],
  rival: [Step],
  deadline: Int,
  first: Step,
  next: Step,
) {
  spec work = planner.openings.work

  require beats(planner, arrival, steps, rival, deadline)
    and is_earliest(planner, steps, rival, first)
  require is_left(planner, steps, next.server) and has_copy(planner.openings, steps, next.start)
  require standby_turn(planner, arrival, steps) <= next.start <= first.start
  require next.server == first.server or next.start + work.hours + work.undo <= first.start

  claim beats(planner, arrival, steps + [next], rival, deadline)

  takes_a_place(planner, steps, next)
  prove every hour: Int {
    held_at(work, steps + [next], hour) + left_held_at(planner, steps + [next], rival, hour)
      <= places_at(planner, hour)
  } by {
    // Until the rival's earliest step, only these steps hold a place. From then on, the next step
    // holds one only when the rival's step for the same standby did.
    prove if hour < first.start { left_held_at(planner, steps, rival, hour) == 0 }
    gives_up_step(planner, steps, next, rival, hour)
  }
}

// Whether no rival can follow these steps and start every standby before the deadline.
pub spec fn cannot_beat(planner: Planner, arrival: Int, steps: [Step], deadline: Int) -> Bool {
  every rival: List<Step> { not beats(planner, arrival, steps, rival, deadline) }
}

// Whether these are the first steps that the standbys that are left could take, earliest first.
pub spec fn are_choices(planner: Planner, arrival: Int, steps: [Step], choices: [Step]) -> Bool {
  turn = standby_turn(planner, arrival, steps)
  choices.size > 0
    and is_in_order(choices)
    and (every choice in choices {
      is_left(planner, steps, choice.server)
        and is_next_start(planner.openings, steps, choice.server, turn, choice.start)
    })
    and every server in 0..planner.openings.cluster.main() {
      if is_left(planner, steps, server) {
        any choice in choices { choice.server == server }
      }
    }
}

// No standby can start before its own first window.
pub proof fn choices_are_bound(planner: Planner, arrival: Int, steps: [Step], choices: [Step]) {
  require are_choices(planner, arrival, steps, choices)
  claim cannot_beat(planner, arrival, steps, choices[choices.size - 1].start)

  last = choices[choices.size - 1]
  prove every rival: List<Step> { not beats(planner, arrival, steps, rival, last.start) } by {
    if beats(planner, arrival, steps, rival, last.start)
        and rival.first_where(step => step.server == last.server) is some(own) {
      waits_for_turn(planner, arrival, steps, rival, last.start, own)
    }
  }
}

// It's enough to try the choices that start before the earliest one would be over.
pub proof fn choices_are_enough(
  planner: Planner,
  arrival: Int,
  steps: [Step],
  choices: [Step],
  deadline: Int,
) {
  spec work = planner.openings.work

  require are_choices(planner, arrival, steps, choices)
  require every choice in choices {
    if choice.start < choices[0].start + work.hours + work.undo {
      cannot_beat(planner, arrival, steps + [choice], deadline)
    }
  }

  claim cannot_beat(planner, arrival, steps, deadline)

  prove every rival: List<Step> { not beats(planner, arrival, steps, rival, deadline) } by {
    if beats(planner, arrival, steps, rival, deadline) {
      first = earliest(planner, steps, rival)
      waits_for_turn(planner, arrival, steps, rival, deadline, first)
      if choices.first_where(choice => choice.server == first.server) is some(own) {
        next = if own.start < choices[0].start + work.hours + work.undo { own } else { choices[0] }
        still_beats(planner, arrival, steps, rival, deadline, first, next)
      }
    }
  }
}

spec fn earliest(planner: Planner, steps: [Step], rival: [Step]) -> Step {
  require any step in rival { is_left(planner, steps, step.server) }
  claim is_earliest(planner, steps, rival, result)

  (rest, last) = (rival[..rival.size - 1], rival[rival.size - 1])
  if every step in rest { not is_left(planner, steps, step.server) } { return last }
  other = earliest(planner, steps, rest)
  if is_left(planner, steps, last.server) and last.start < other.start { last } else { other }
}

// Whether `hoped` goes on from these steps, and never passes over a window of a standby that's
// left.
pub spec fn is_hopeful(planner: Planner, arrival: Int, steps: [Step], hoped: [Step]) -> Bool {
  hoped.size >= steps.size and hoped[..steps.size] == steps and every at in steps.size..hoped.size {
    is_hopeful_start(planner, arrival, steps, hoped[..at], hoped[at].start)
  }
}

spec fn is_hopeful_start(
  planner: Planner,
  arrival: Int,
  steps: [Step],
  earlier: [Step],
  start: Int,
) -> Bool {
  turn = standby_turn(planner, arrival, earlier)
  start >= turn
    and has_copy(planner.openings, earlier, start)
    and every server in 0..planner.openings.cluster.main() {
      if is_left(planner, steps, server) {
        every hour in turn..start { not can_start(planner.openings, earlier, server, hour) }
      }
    }
}

// No rival does better than standbys that could use each other's windows.
pub proof fn hope_is_bound(planner: Planner, arrival: Int, steps: [Step], hoped: [Step]) {
  require is_hopeful(planner, arrival, steps, hoped)
    and hoped.size == planner.openings.cluster.main()
    and hoped.size > 0
  claim cannot_beat(planner, arrival, steps, hoped[hoped.size - 1].start)

  prove every rival: List<Step> {
    not beats(planner, arrival, steps, rival, hoped[hoped.size - 1].start)
  } by {
    stays_behind(planner, arrival, steps, hoped, steps, rival)
  }
}

// `moved` is the rival so far, with each of its steps moved up to the hoped-for start.
proof fn stays_behind(
  planner: Planner,
  arrival: Int,
  steps: [Step],
  hoped: [Step],
  moved: [Step],
  rival: [Step],
) {
  require is_hopeful(planner, arrival, steps, hoped)
    and hoped.size == planner.openings.cluster.main()
    and hoped.size > 0
  require steps.size <= moved.size <= hoped.size and moved[..steps.size] == steps
  require every at, step in moved { step.start == hoped[at].start }
  claim not beats(planner, arrival, moved, rival, hoped[hoped.size - 1].start)
  decreases hoped.size - moved.size

  deadline = hoped[hoped.size - 1].start
  if moved.size < hoped.size and beats(planner, arrival, moved, rival, deadline) {
    one_is_left(planner, moved)
    first = earliest(planner, moved, rival)
    waits_for_turn(planner, arrival, moved, rival, deadline, first)

    // How many places are taken depends on when the steps start, and not on whose they are.
    (work, earlier) = (planner.openings.work, hoped[..moved.size])
    prove every hour: Int { held_at(work, moved, hour) == held_at(work, earlier, hour) }

    prove can_start(planner.openings, earlier, first.server, first.start)
    next = Step { server: first.server, start: hoped[moved.size].start }
    still_beats(planner, arrival, moved, rival, deadline, first, next)
    stays_behind(planner, arrival, steps, hoped, moved + [next], rival)
  }
}

proof fn one_is_left(planner: Planner, steps: [Step]) {
  spec count = planner.openings.cluster.main()

  require steps.size < count

  claim any server in 0..count { is_left(planner, steps, server) }
}

// Whether these are the steps that come of taking the standbys in this order.
pub spec fn follows(planner: Planner, arrival: Int, order: Order, steps: [Step]) -> Bool {
  steps.size == order.standbys.size
    and (every at, step in steps { step.server == order.standbys[at] })
    and is_prompt(planner, arrival, steps)
}

// Whether every standby has started by this hour, when they're taken in this order.
pub spec fn starts_by(planner: Planner, arrival: Int, order: Order, hour: Int) -> Bool {
  every steps: List<Step> {
    if follows(planner, arrival, order, steps) and steps.last() is some(last) { last.start <= hour }
  }
}

// An order leaves no choice of starts, so the plan gets the steps that the search saw.
pub proof fn order_is_enough(planner: Planner, arrival: Int, order: Order, steps: [Step]) {
  require follows(planner, arrival, order, steps) and steps.size > 0
  claim starts_by(planner, arrival, order, steps[steps.size - 1].start)

  prove every others: List<Step> {
    if follows(planner, arrival, order, others) { others == steps }
  } by {
    agree_up_to(planner, arrival, order, steps, others, steps.size)
  }
}

proof fn agree_up_to(
  planner: Planner,
  arrival: Int,
  order: Order,
  a: [Step],
  b: [Step],
  count: Int,
) {
  require follows(planner, arrival, order, a)
    and follows(planner, arrival, order, b)
    and 0 <= count <= a.size
  claim a[..count] == b[..count]

  if count > 0 { agree_up_to(planner, arrival, order, a, b, count - 1) }
}

// A safe plan that started the main server sooner would have had to beat these standbys' steps.
pub proof fn main_is_soonest(planner: Planner, arrival: Int, steps: [Step], start: Int) {
  spec cluster = planner.openings.cluster
  spec work = planner.openings.work

  require if steps.last() is some(last) { cannot_beat(planner, arrival, [], last.start) }
  require steps.size == cluster.main() and is_in_order(steps)
  require is_next_start(
    planner.openings,
    steps,
    cluster.main(),
    main_turn(planner, arrival, steps),
    start,
  )

  claim is_soonest(cluster, work, arrival, start)
}
