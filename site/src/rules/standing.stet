// Why a booking with no flag can be trusted, and why booking flags nothing. Nothing here runs.
import ./calendar { Present }
import ./cluster {
  BookedStep, Cluster, down_at, end_of, fits, is_booked, is_for, is_frozen, is_under_way,
  takes_copy,
}
import ./forecast { adds_to }
import ./plan { Planner, Step, held_at, is_safe }
import ./schedule {
  has_another_main, has_lost_its_window, is_flagged, is_on_other_servers, is_over, meets,
  still_to_end,
}
import ./week { painted, permits }
import ./workspace { Job, Workspace, fixes }

// Whether she's told that this step is still to be done, with no flag on it.
spec fn is_in_good_standing(workspace: Workspace, step: BookedStep, present: Present) -> Bool {
  not is_over(step, present) and any job in workspace.jobs {
    job.id == step.job_id and not is_flagged(workspace.cluster, job, present)
  }
}

// If she carries out every such step, she breaks none of the three rules in any hour.
pub proof fn unflagged_steps_keep_the_rules(workspace: Workspace, present: Present, hour: Int) {
  spec cluster = workspace.cluster
  spec due_in_hour = cluster.booked.filter(step => {
    step.start <= hour < end_of(step) and is_in_good_standing(workspace, step, present)
  })

  claim every step in due_in_hour {
    every at, server in cluster.servers {
      if server.id == step.server_id {
        permits(painted(server.week, hour), step.work.impact) and not is_frozen(cluster, at, hour)
      }
    }
  }

  claim due_in_hour.count(step => step.work.impact == :downtime) <= cluster.spare

  prove due_in_hour.count(step => step.work.impact == :downtime)
    <= down_at(still_to_end(cluster, present), hour)
}

// No job's plan takes down a copy that can't be spared, or a server that's held, given all the work
// that's under way. It doesn't matter which job that work is for.
pub proof fn plans_keep_to_work_under_way(
  workspace: Workspace,
  job: Job,
  present: Present,
  arrival: Int,
  hour: Int,
) {
  spec under_way = workspace.cluster.booked.filter(step => is_under_way(step, present))
  claim if workspace.cluster_for_planning(job, present) returns part
      and Planner.of(part, job.work) returns some(planner)
      and planner.plan(arrival) returns plan {
    every step in plan.steps {
      if step.start <= hour < step.start + job.work.hours + job.work.undo {
        down = held_at(job.work, plan.steps, hour) + down_at(under_way, hour)
        (job.work.impact != :downtime or down <= workspace.cluster.spare)
          and every other in under_way {
            other.server_id != part.servers[step.server].id
              or not (other.start <= hour < end_of(other))
          }
      }
    }
  }

  if workspace.cluster_for_planning(job, present) returns part
      and Planner.of(part, job.work) returns some(planner)
      and planner.plan(arrival) returns plan {
    prove every other in under_way { part.booked.has(other) }
    prove down_at(under_way, hour) <= down_at(part.booked, hour)
    prove every step in plan.steps {
      if step.start <= hour < step.start + job.work.hours + job.work.undo {
        not is_booked(part, step.server, hour) and held_at(job.work, plan.steps, hour) >= 1
      }
    }
  }
}

// A booking starts out with no flag, and brings none on any other. A job's first booking only adds
// to the cluster, so by `additions_never_flatter` it makes none of the patch's figures look better.
// The flags may be looked at long after the press, so `seen_at` is any time at all.
pub proof fn booking_breaks_nothing(
  before: Workspace,
  job: Job,
  server_ids: [Int],
  steps: [Step],
  booked_at: Present,
  seen_at: Present,
  other: Job,
) {
  claim if before.with_booking(job, server_ids, steps, booked_at) returns some(after) {
    not is_flagged(after.cluster, job, seen_at)
      and (if other.id != job.id and is_flagged(after.cluster, other, seen_at) {
        is_flagged(before.cluster, other, seen_at)
      })
      and if every step in before.cluster.booked { step.job_id != job.id } {
        adds_to(before.cluster, after.cluster)
      }
  }

  if before.with_booking(job, server_ids, steps, booked_at) returns some(after) {
    part = before.cluster_for_planning(job, booked_at)
    added = after.cluster.booked[part.booked.size..]
    prove after.cluster.booked == part.booked + added

    prove every hour: Int {
      down_at(added, hour) == 0 or down_at(after.cluster.booked, hour) <= after.cluster.spare
    } by {
      takes_as_many(job, server_ids, steps, added, hour)
    }

    new_steps_are_sound(after.cluster, part, job, server_ids, steps, booked_at.now, added)
    new_booking_is_unflagged(after.cluster, part.booked, added, job, seen_at)
    if other.id != job.id {
      others_gain_no_flag(before.cluster, after.cluster, added, job.id, other, seen_at)
    }

    prove if every step in before.cluster.booked { step.job_id != job.id } {
      part.booked == before.cluster.booked
    }
  }
}

spec fn all_fix(added: [BookedStep], job: Job, server_ids: [Int], steps: [Step]) -> Bool {
  added.size == steps.size and every at, step in steps {
    step.server < server_ids.size and fixes(added[at], job, server_ids, step)
  }
}

proof fn takes_as_many(job: Job, server_ids: [Int], steps: [Step], added: [BookedStep], hour: Int) {
  require all_fix(added, job, server_ids, steps)
  claim down_at(added, hour)
    == if job.work.impact == :downtime { held_at(job.work, steps, hour) } else { 0 }

  last = steps.size - 1
  if last >= 0 {
    takes_as_many(job, server_ids, steps[..last], added[..last], hour)
  }
}

// Whether these steps are just what the job needs, on its servers and in their windows.
spec fn are_sound(cluster: Cluster, job: Job, added: [BookedStep]) -> Bool {
  main = cluster.servers[cluster.servers.size - 1]
  (every step in added {
    step.job_id == job.id
      and step.work == job.work
      and not has_lost_its_window(cluster, step)
      and (job.scope != :everywhere or step.is_main == (step.server_id == main.id))
  })
    and every server in cluster.servers {
      is_for(job.scope, server) == any step in added { step.server_id == server.id }
    }
}

proof fn new_steps_are_sound(
  whole: Cluster,
  part: Cluster,
  job: Job,
  server_ids: [Int],
  steps: [Step],
  arrival: Int,
  added: [BookedStep],
) {
  require every later in 0..whole.servers.size {
    every earlier in 0..later { whole.servers[earlier].id != whole.servers[later].id }
  }

  require part.servers == whole.servers.filter(server => is_for(job.scope, server))
  require part.freezes == whole.freezes and part.servers.map(server => server.id) == server_ids
  require is_safe(part, job.work, arrival, steps) and all_fix(added, job, server_ids, steps)
  claim are_sound(whole, job, added)

  prove every at, step in steps { not has_lost_its_window(whole, added[at]) } by {
    keeps_its_window(whole, part, step.server, added[at])
  }

  prove if job.scope == :everywhere { part.servers == whole.servers }
}

proof fn keeps_its_window(whole: Cluster, part: Cluster, at: Size, step: BookedStep) {
  require fits(part, step.work, at, step.start) and step.server_id == part.servers[at].id
  require part.freezes == whole.freezes
    and every server in whole.servers { server.id != step.server_id or server == part.servers[at] }

  claim not has_lost_its_window(whole, step)

  prove every freeze in part.freezes { not meets(freeze, part.servers[at], step) } by {
    hour = max(freeze.from, step.start)
    prove hour >= end_of(step) or not is_frozen(part, at, hour)
  }
}

// Whether there are copies enough for all that's booked, whenever one of these steps is down.
spec fn have_copies(cluster: Cluster, added: [BookedStep]) -> Bool {
  every hour: Int {
    down_at(added, hour) == 0 or down_at(cluster.booked, hour) <= cluster.spare
  }
}

proof fn new_booking_is_unflagged(
  after: Cluster,
  others: [BookedStep],
  added: [BookedStep],
  job: Job,
  present: Present,
) {
  require after.booked == others + added and every step in others { step.job_id != job.id }
  require are_sound(after, job, added) and have_copies(after, added)
  claim not is_flagged(after, job, present)

  prove every step in added {
    every hour: Int {
      if takes_copy(step, hour) { down_at(added, hour) > 0 }
    }
  }
}

proof fn others_gain_no_flag(
  before: Cluster,
  after: Cluster,
  added: [BookedStep],
  job_id: Int,
  other: Job,
  present: Present,
) {
  require after == Cluster { ..before, booked: after.booked } and other.id != job_id
  require after.booked == before.booked.filter(step => step.job_id != job_id) + added
  require have_copies(after, added) and every step in added { step.job_id == job_id }
  claim if is_flagged(after, other, present) { is_flagged(before, other, present) }

  prove every hour: Int {
    if down_at(still_to_end(after, present), hour) > after.spare {
      down_at(still_to_end(before, present), hour) > before.spare
    }
  } by {
    fewer_are_down(before.booked, added, job_id, present, hour)
  }

  prove every step in after.booked { step.job_id != other.id or before.booked.has(step) }
  prove every step in before.booked { step.job_id != other.id or after.booked.has(step) }
  prove is_on_other_servers(after, other) == is_on_other_servers(before, other)
  prove has_another_main(after, other) == has_another_main(before, other)
}

proof fn fewer_are_down(
  before: [BookedStep],
  added: [BookedStep],
  job_id: Int,
  present: Present,
  hour: Int,
) {
  spec after = before.filter(step => step.job_id != job_id) + added

  claim down_at(after.filter(step => not is_over(step, present)), hour)
    <= down_at(before.filter(step => not is_over(step, present)), hour) + down_at(added, hour)
}
