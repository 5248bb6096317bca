// Why a plan can be moved by whole weeks, clear of freezes and bookings. Nothing here runs.
import ./cluster { Cluster, Work, applies_to, bears_on, down_at, end_of, fits, thawed }
import ./plan { Step, held_at, is_safe, is_wait }
import ./week { painted, week_hours }

// Whether these hours meet no freeze or booked step that could hold up the work.
pub spec fn is_clear(cluster: Cluster, work: Work, from: Int, until: Int) -> Bool {
  (every freeze in cluster.freezes {
    freeze.until <= from or until <= freeze.from or not applies_to(freeze, cluster)
  })
    and every booked in cluster.booked {
      end_of(booked) <= from or until <= booked.start or not bears_on(booked, cluster, work)
    }
}

spec fn shifted(steps: [Step], hours: Int) -> [Step] {
  require every step in steps { 0 <= step.start + hours <= Int.max_value() }
  claim result.size == steps.size
  claim every at, step in result {
    step.server == steps[at].server and step.start == steps[at].start + hours
  }

  last = steps.last() else return []
  shifted(steps[..steps.size - 1], hours) + [Step { ..last, start: last.start + hours }]
}

proof fn holds_shift(work: Work, steps: [Step], hours: Int, hour: Int) {
  require every step in steps { 0 <= step.start + hours <= Int.max_value() }
  claim held_at(work, shifted(steps, hours), hour) == held_at(work, steps, hour - hours)

  if steps.size > 0 { holds_shift(work, steps[..steps.size - 1], hours, hour) }
}

proof fn fit_shifts(source: Cluster, target: Cluster, work: Work, step: Step, hours: Int) {
  require source.servers == target.servers and hours.floor_mod(week_hours) == 0
  require fits(source, work, step.server, step.start)
  require is_clear(target, work, step.start + hours, step.start + hours + work.hours + work.undo)
  claim fits(target, work, step.server, step.start + hours)

  week = source.servers[step.server].week
  prove every hour in step.start + hours..step.start + hours + work.hours + work.undo {
    painted(week, hour) == painted(week, hour - hours)
  }
}

// A safe plan is still safe some weeks away, if no freeze or booking there touches it.
proof fn plan_shifts(
  source: Cluster,
  target: Cluster,
  work: Work,
  arrival: Int,
  steps: [Step],
  hours: Int,
) {
  require source.servers == target.servers and source.spare == target.spare
  require is_safe(source, work, arrival, steps) and hours.floor_mod(week_hours) == 0

  spec main_start = steps[steps.size - 1].start

  require is_clear(target, work, arrival + hours, main_start + hours + work.hours + work.undo)

  // These keep every hour within an Int.
  require arrival >= 0 and arrival + hours >= 0 and main_start + hours <= Int.max_value()
  require hours >= 0 or main_start + work.hours + work.undo <= Int.max_value()

  claim is_safe(target, work, arrival + hours, shifted(steps, hours))

  prove every step in steps { fits(target, work, step.server, step.start + hours) } by {
    fit_shifts(source, target, work, step, hours)
  }

  if work.impact == :downtime {
    prove every hour: Int {
      held_at(work, shifted(steps, hours), hour)
        <= max(0, target.spare - down_at(target.booked, hour))
    } by {
      holds_shift(work, steps, hours, hour)
    }
  }
}

// If nothing dated touches the usual plan for an arrival's slot, that's the best plan for the
// arrival.
pub proof fn usual_wait_stands(cluster: Cluster, work: Work, arrival: Int, wait: Int) {
  spec slot = arrival % week_hours

  require 0 <= arrival <= Int.max_value() and arrival + wait + work.undo <= Int.max_value()
  require is_wait(thawed(cluster), work, slot, wait)
  require is_clear(cluster, work, arrival, arrival + wait + work.undo)

  claim is_wait(cluster, work, arrival, wait)

  main_start = arrival + wait - work.hours
  prove every usual: List<Step> {
    if is_safe(thawed(cluster), work, slot, usual)
        and usual[usual.size - 1].start == slot + wait - work.hours {
      any steps: List<Step> {
        is_safe(cluster, work, arrival, steps) and steps[steps.size - 1].start == main_start
      }
    }
  } by {
    plan_shifts(thawed(cluster), cluster, work, slot, usual, arrival - slot)
  }

  // A sooner plan could be moved back to the first week, where it would beat the usual one.
  prove every steps: List<Step> {
    if is_safe(cluster, work, arrival, steps) { steps[steps.size - 1].start >= main_start }
  } by {
    if steps[steps.size - 1].start < main_start {
      plan_shifts(cluster, thawed(cluster), work, arrival, steps, slot - arrival)
    }
  }
}

// An arrival after all that's dated can use an earlier one's plan for the same hour of the week.
pub proof fn later_is_no_worse(
  cluster: Cluster,
  work: Work,
  arrival: Int,
  wait: Int,
  later: Int,
  later_wait: Int,
) {
  require 0 <= arrival <= later and (later - arrival) % week_hours == 0
  require every freeze in cluster.freezes {
    freeze.until <= later or not applies_to(freeze, cluster)
  }

  require every booked in cluster.booked {
    end_of(booked) <= later or not bears_on(booked, cluster, work)
  }

  require is_wait(cluster, work, arrival, wait) and is_wait(cluster, work, later, later_wait)
  claim later_wait <= wait

  prove every steps: List<Step> {
    if is_safe(cluster, work, arrival, steps)
        and steps[steps.size - 1].start == arrival + wait - work.hours {
      later_wait <= wait
    }
  } by {
    if later_wait > wait {
      plan_shifts(cluster, cluster, work, arrival, steps, later - arrival)
    }
  }
}
