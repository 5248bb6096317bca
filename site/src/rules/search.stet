// Finds the order that gets the standbys finished soonest. Taking whichever can start first isn't
// enough, since it may use up the only window that another has all week. Whatever this returns,
// the plan is safe, because an Order can only be a rearrangement of the standbys.
import ./order { Order }
import ./plan { Planner, Step }

// `steps` are those of the first standbys in `order`. `best_start` is when the last standby starts
// in the best order so far.
type Search { arrival: Int, order: Order, steps: List<Step>, best: Order, best_start: Int }
  claim @best.standbys.size == @order.standbys.size

pub fn best_order(planner: Planner, arrival: Int) -> Order {
  claim result.standbys.size == planner.openings.cluster.main()

  order = Order(planner.openings.cluster.main())
  if order.standbys.size < 2 { return order }
  var search = Search { arrival, order, steps: [], best: order, best_start: Int.max_value() }
  search.explore(planner)
  search.best
}

fn Search.explore(edit self, planner: Planner) {
  claim @order.standbys.size == old @order.standbys.size

  // An order is only followed to its end if it beats the best one so far.
  turn = @steps.size
  if turn == @order.standbys.size {
    (@best, @best_start) = (@order, @steps[turn - 1].start)
    return
  }

  choices = @choices(planner)
  bound = max(choices[choices.size - 1].start, @hopeful_last_start(planner))
  for step in choices {
    // There's no gain in leaving a gap that the earliest choice would have fitted into.
    if bound >= @best_start or step.start >= choices[0].start + planner.openings.work.length() {
      break
    }

    @order.give_turn(turn, step.server)
    @steps.push(step)
    @explore(planner)
    @steps.truncate(turn)
  }
}

// The steps that could come next, earliest first.
fn Search.choices(self, planner: Planner) -> List<Step> {
  turn = planner.next_turn(@steps, @arrival)
  var choices = @order.standbys[@steps.size..].map(server => {
    Step { server, start: planner.openings.next_start(server, turn) }
  })

  choices.sort_by(step => step.start)
  choices
}

// When the last standby would start if those that are left could use each other's windows. No real
// order beats that, so the search can stop once it has done as well.
fn Search.hopeful_last_start(self, planner: Planner) -> Int {
  var steps = copy @steps, start = @arrival
  while steps.size < @order.standbys.size {
    turn = planner.next_turn(steps, @arrival)
    start = Int.max_value()
    for server in @order.standbys[@steps.size..] {
      start = min(start, planner.openings.next_start(server, turn))
    }

    steps.push(Step { server: 0, start })
  }

  start
}
