// What a job is planned against, and booking its plan or canceling that.
part of workspace

// The cluster with just a job's servers, which is enough to tell whether it ever fits. It still has
// all of the job's own booking, so it's not the one to plan in.
pub fn Workspace.cluster_narrowed_to(self, job: Job) -> Cluster {
  @cluster.within(job.scope) else panic("a workspace's jobs are for its own servers")
}

// The same, without the job's own steps that a new booking would replace.
pub fn Workspace.cluster_for_planning(self, job: Job, present: Present) -> Cluster {
  // A job is planned on its own servers, against every freeze, every other job's booking, and its
  // own steps that are under way.
  claim result.servers == @cluster.servers.filter(server => is_for(job.scope, server))
  claim result.freezes == @cluster.freezes and result.spare == @cluster.spare
  claim result.booked
    == @cluster.booked.filter(step => step.job_id != job.id or is_under_way(step, present))

  var part = @cluster_narrowed_to(job)
  part.booked.retain(step => step.job_id != job.id or step.is_under_way(present))
  part
}

// It's empty if the job isn't booked.
pub fn Workspace.steps_booked_for(self, job_id: Int) -> List<BookedStep> {
  @cluster.booked.filter(step => step.job_id == job_id)
}

// When the last of a job's steps that are under way ends. It's none if there are none.
pub fn Workspace.under_way_until(self, job_id: Int, present: Present) -> Int? {
  spec under_way =
    @cluster.booked.filter(step => step.job_id == job_id and is_under_way(step, present))
  claim if result is some(end) {
    (any step in under_way { end_of(step) == end })
      and every step in under_way { end_of(step) <= end }
  } else {
    under_way.size == 0
  }

  steps = @cluster.booked.filter(step => step.job_id == job_id and step.is_under_way(present))
  steps.map(step => step.until()).max()
}

// Whether a booked step fixes this step of a job's plan.
pub spec fn fixes(booked: BookedStep, job: Job, server_ids: [Int], step: Step) -> Bool {
  booked.job_id == job.id
    and booked.server_id == server_ids[step.server]
    and booked.start == step.start
    and booked.work == job.work
    and booked.is_main == (step.server == server_ids.size - 1)
}

// Fixes the steps of a plan that was made for this job on these servers, in place of any booking
// that it has. It returns false if that plan can't be followed any longer, or if the job has a
// step under way.
pub fn Workspace.book(
  edit self,
  job: Job,
  server_ids: [Int],
  steps: [Step],
  present: Present,
) -> Bool {
  spec others = (old @cluster.booked).filter(step => step.job_id != job.id)
  claim result
    == ((old @jobs).has(job)
      and (every step in old @cluster.booked {
        step.job_id != job.id or not is_under_way(step, present)
      })
      and (old self).cluster_for_planning(job, present).servers.map(server => server.id)
        == server_ids
      and is_safe((old self).cluster_for_planning(job, present), job.work, present.now, steps)
      and every step in steps { can_be_saved(step.start) })
  claim if not result { self == old self }

  // No other booking moves, and this one has just the steps that were shown.
  claim has_same_work(old self, self) and is_rebooked(old @cluster, @cluster)
  claim if result {
    @cluster.booked.size == others.size + steps.size
      and @cluster.booked[..others.size] == others
      and every at, step in steps {
        fixes(@cluster.booked[others.size + at], job, server_ids, step)
      }
  }

  // No step leaves the schedule while its server is still held for it.
  claim every was in old @cluster.booked {
    if is_under_way(was, present) { @cluster.booked.has(was) }
  }

  if not @jobs.has(job) or @under_way_until(job.id, present) is not none { return false }
  part = @cluster_for_planning(job, present)
  is_valid = part.servers.map(server => server.id) == server_ids
    and is_still_safe(part, job.work, present, steps)
    and steps.all(step => BookedHour.of(step.start) is not none)
  if not is_valid { return false }
  added = steps.map(step => BookedStep {
    job_id: job.id,
    server_id: server_ids[step.server],
    start: BookedHour(step.start),
    work: job.work,
    is_main: step.server == part.main(),
  })

  proof additions_are_apart(part, job, server_ids, steps, present.now, added)
  @cluster.booked = part.booked + added
  true
}

// What the workspace would be once that plan was booked, if it can be.
pub fn Workspace.with_booking(
  self,
  job: Job,
  server_ids: [Int],
  steps: [Step],
  present: Present,
) -> Workspace? {
  var trial = copy self
  if trial.book(job, server_ids, steps, present) { trial } else { none }
}

pub fn Workspace.cancel_booking(edit self, job_id: Int) {
  claim has_same_work(old self, self) and is_rebooked(old @cluster, @cluster)
  claim @cluster.booked == (old @cluster.booked).filter(step => step.job_id != job_id)

  @cluster.booked.retain(step => step.job_id != job_id)
}

// A safe plan has one step for each server, in hours for which that isn't booked.
proof fn additions_are_apart(
  part: Cluster,
  job: Job,
  server_ids: [Int],
  steps: [Step],
  arrival: Int,
  added: [BookedStep],
) {
  require part.servers.map(server => server.id) == server_ids and are_distinct(server_ids)
  require is_safe(part, job.work, arrival, steps) and are_apart(part.booked)
  require every other in part.booked { other.job_id != job.id }
  require added.size == steps.size
    and every at, step in steps { fixes(added[at], job, server_ids, step) }

  claim every later in 0..part.booked.size + added.size {
    every earlier in 0..later {
      is_apart((part.booked + added)[earlier], (part.booked + added)[later])
    }
  }

  has_each_once(steps)
  prove every at, step in steps {
    every other in part.booked { is_apart(other, added[at]) }
  } by {
    hour = max(step.start, other.start)
    prove hour >= end_of(added[at]) or not is_booked(part, step.server, hour)
  }
}

proof fn has_each_once(steps: [Step]) {
  require every server in 0..steps.size {
    any step in steps { step.server == server }
  }

  claim every later in 0..steps.size {
    every earlier in 0..later { steps[earlier].server != steps[later].server }
  }

  pigeonhole(range_list(0, steps.size), server => server, steps.map(step => Int(step.server)))
}
