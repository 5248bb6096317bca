// The edits to the patch and the long jobs.
part of workspace

pub fn Workspace.set_patch(edit self, patch: Work, target: TargetHours) {
  claim @patch == patch and @target == target and @cluster == old @cluster and @jobs == old @jobs

  (@patch, @target) = (patch, target)
}

// Replaces a job if that's still there as it was, or else adds this one with an id of its own.
pub fn Workspace.save_job(edit self, job: Job, replacing: Job? = none) {
  spec before = old @jobs
  claim @cluster == old @cluster and @patch == old @patch and @target == old @target
  claim if not is_known(job.scope, @cluster.servers) {
    @jobs == before
  } else if replacing is some(was) and before.has(was) {
    @jobs == before.map(other => if other == was { Job { ..job, id: was.id } } else { other })
  } else {
    @jobs.last() is some(added) and @jobs == before + [Job { ..job, id: added.id }]
  }

  if not is_known(job.scope, @cluster.servers) { return }
  match @jobs.find_where(other => other == replacing) {
    some(at) => @jobs[at] = Job { ..job, id: @jobs[at].id }
    none => @jobs.push(Job { ..job, id: unused_id(@jobs.map(other => other.id)) })
  }
}

pub fn Workspace.remove_job(edit self, id: Int) {
  claim is_rebooked(old @cluster, @cluster) and @patch == old @patch and @target == old @target
  claim @jobs == (old @jobs).filter(job => job.id != id)
  claim @cluster.booked == (old @cluster.booked).filter(step => step.job_id != id)

  @cancel_booking(id)
  @jobs.retain(job => job.id != id)
}
