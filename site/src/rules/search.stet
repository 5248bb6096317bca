// Finds the order that gets the standbys finished soonest. Taking whichever can start first isn't
// enough, since it may use up the only window that another has all week. Whatever this returns,
// the plan is safe, because an Order can only be a rearrangement of the standbys.
import ./crowding
import ./order { Order }
import ./plan { Planner, Step, is_in_order, is_prompt }
import ./rivals { are_choices, cannot_beat, follows, is_hopeful, starts_by }

// `steps` are those of the first standbys in `order`. `best_start` is when the last standby starts
// in the best order so far.
type Search { arrival: Int, order: Order, steps: List<Step>, best: Order, best_start: Int }
  claim @best.standbys.size == @order.standbys.size and @steps.size <= @order.standbys.size
  claim every at, step in @steps { step.server == @order.standbys[at] }

pub fn best_order(planner: Planner, arrival: Int) -> Order {
  claim result.standbys.size == planner.openings.cluster.main()

  // There's no way to get all the standbys started before this order starts its last one.
  claim every steps: List<Step> {
    if follows(planner, arrival, result, steps) and steps.last() is some(last) {
      cannot_beat(planner, arrival, [], last.start)
    }
  }

  order = Order(planner.openings.cluster.main())
  if order.standbys.size < 2 { return order }
  var search = Search { arrival, order, steps: [], best: order, best_start: Int.max_value() }
  search.explore(planner)
  search.best
}

fn Search.explore(edit self, planner: Planner) {
  proved require @order.standbys.size == planner.openings.cluster.main()
    and @order.standbys.size > 0
  proved require is_in_order(@steps) and is_prompt(planner, @arrival, @steps)
  proved require starts_by(planner, @arrival, @best, @best_start)
  proved require if @steps.last() is some(last) { last.start <= @best_start }
  claim @order.standbys.size == old @order.standbys.size
  claim @arrival == old @arrival and @steps == old @steps and @best_start <= old @best_start
  decreases @order.standbys.size - @steps.size

  // The best order does start by `best_start`, and nothing that follows these steps does better.
  claim starts_by(planner, @arrival, @best, @best_start)
  claim cannot_beat(planner, @arrival, @steps, @best_start)

  // An order is only followed to its end if it beats the best one so far.
  turn = @steps.size
  if turn == @order.standbys.size {
    proof rivals.order_is_enough(planner, @arrival, @order, @steps)
    (@best, @best_start) = (@order, @steps[turn - 1].start)
    return
  }

  choices = @choices(planner)
  bound = max(choices[choices.size - 1].start, @hopeful_last_start(planner))
  proof rivals.choices_are_bound(planner, @arrival, @steps, choices)
  for at, step in choices {
    invariant @arrival == old @arrival and @steps == old @steps and @best_start <= old @best_start
    invariant starts_by(planner, @arrival, @best, @best_start)
    invariant every tried in choices[..at] {
      cannot_beat(planner, @arrival, @steps + [tried], @best_start)
    }

    // There's no gain in leaving a gap that the earliest choice would have fitted into.
    if bound >= @best_start or step.start >= choices[0].start + planner.openings.work.length() {
      break
    }

    @order.give_turn(turn, step.server)
    @steps.push(step)
    @explore(planner)
    @steps.truncate(turn)
  }

  proof if bound < @best_start {
    rivals.choices_are_enough(planner, @arrival, @steps, choices, @best_start)
  }
}

// The steps that could come next, earliest first.
fn Search.choices(self, planner: Planner) -> List<Step> {
  proved require @steps.size < @order.standbys.size == planner.openings.cluster.main()
  proved require is_in_order(@steps)
  claim are_choices(planner, @arrival, @steps, result)

  turn = planner.next_turn(@steps, @arrival)
  var choices = @order.standbys[@steps.size..].map(server => {
    Step { server, start: crowding.next_start(planner.openings, @steps, server, turn) }
  })

  choices.sort_by(step => step.start)
  choices
}

// When the last standby would start if those that are left could use each other's windows. No real
// order beats that, so the search can stop once it has done as well.
fn Search.hopeful_last_start(self, planner: Planner) -> Int {
  proved require @steps.size < @order.standbys.size == planner.openings.cluster.main()
  proved require is_in_order(@steps)
  claim cannot_beat(planner, @arrival, @steps, result)

  var steps = copy @steps, start = @arrival
  while steps.size < @order.standbys.size {
    invariant is_hopeful(planner, @arrival, @steps, steps) and steps.size <= @order.standbys.size
    invariant is_in_order(steps)
    invariant if steps.size > @steps.size { start == steps[steps.size - 1].start }

    turn = planner.next_turn(steps, @arrival)
    start = Int.max_value()
    for server in @order.standbys[@steps.size..] {
      start = min(start, crowding.next_start(planner.openings, steps, server, turn))
    }

    steps.push(Step { server: 0, start })
  }

  proof rivals.hope_is_bound(planner, @arrival, @steps, steps)
  start
}
