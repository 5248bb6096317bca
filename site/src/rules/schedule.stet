// How each booking stands as the workspace and the time change. Nothing here moves one.
import ./calendar { Present }
import ./cluster { BookedStep, Cluster, Freeze, Server, down_at, end_of, is_for, takes_copy }
import ./openings { fits_pattern }
import ./workspace { Job, Workspace }

pub spec fn is_over(step: BookedStep, present: Present) -> Bool {
  end_of(step) <= present.this_hour
}

pub spec fn still_to_end(cluster: Cluster, present: Present) -> [BookedStep] {
  cluster.booked.filter(step => not is_over(step, present))
}

// The steps that aren't over, by their start and then in the servers' order.
pub fn upcoming(workspace: Workspace, present: Present) -> List<BookedStep> {
  claim is_permutation(result, still_to_end(workspace.cluster, present))
  claim every at in 1..result.size { result[at - 1].start <= result[at].start }

  cluster = workspace.cluster
  cluster.booked.filter(step => step.until() > present.this_hour).sorted_by(step => {
    position = cluster.servers.find_where(server => server.id == step.server_id)
    (step.start, position else panic("a workspace's booked steps are on its own servers"))
  })
}

// Why a booking is flagged.
pub type Clash =
  | frozen(server: Text, freeze: Text)
  | no_window(server: Text)
  | too_many_down(hour: Int)
  | other_work
  | other_servers
  | other_main

pub spec fn meets(freeze: Freeze, server: Server, step: BookedStep) -> Bool {
  is_for(freeze.scope, server) and freeze.from < end_of(step) and step.start < freeze.until
}

pub spec fn has_lost_its_window(cluster: Cluster, step: BookedStep) -> Bool {
  any server in cluster.servers {
    server.id == step.server_id
      and (not fits_pattern(server.week, step.work, step.start)
        or any freeze in cluster.freezes { meets(freeze, server, step) })
  }
}

pub spec fn is_one_too_many(cluster: Cluster, step: BookedStep, present: Present) -> Bool {
  any hour in step.start..end_of(step) {
    takes_copy(step, hour) and down_at(still_to_end(cluster, present), hour) > cluster.spare
  }
}

pub spec fn is_on_other_servers(cluster: Cluster, job: Job) -> Bool {
  any server in cluster.servers {
    is_for(job.scope, server)
      != any step in cluster.booked { step.job_id == job.id and step.server_id == server.id }
  }
}

pub spec fn has_another_main(cluster: Cluster, job: Job) -> Bool {
  job.scope == :everywhere and any step in cluster.booked {
    step.job_id == job.id
      and step.is_main != (step.server_id == cluster.servers[cluster.servers.size - 1].id)
  }
}

pub spec fn is_flagged(cluster: Cluster, job: Job, present: Present) -> Bool {
  any step in cluster.booked {
    step.job_id == job.id
      and not is_over(step, present)
      and (has_lost_its_window(cluster, step)
        or is_one_too_many(cluster, step, present)
        or step.work != job.work
        or is_on_other_servers(cluster, job)
        or has_another_main(cluster, job))
  }
}

// `start` is that of its first step. It's flagged if it has any clashes.
pub data Booking { job: Job, start: Int, is_past: Bool, clashes: List<Clash> }

// Returns none if the job isn't booked.
pub fn Booking.of(cluster: Cluster, job: Job, present: Present) -> Booking? {
  claim (result is none) == every step in cluster.booked { step.job_id != job.id }
  claim if result is some(booking) {
    booking.job == job
      and booking.clashes.is_empty() != is_flagged(cluster, job, present)
      and booking.is_past == every step in cluster.booked {
        if step.job_id == job.id { is_over(step, present) }
      }
  }

  steps = cluster.booked.filter(step => step.job_id == job.id)
  start = try steps.map(step => Int(step.start)).min()
  ahead = steps.filter(step => step.until() > present.this_hour)
  if ahead.is_empty() { return Booking { job, start, is_past: true, clashes: [] } }

  var clashes = List<Clash>()
  for at, step in ahead {
    invariant clashes.is_empty() == every seen in ahead[..at] {
      not has_lost_its_window(cluster, seen) and not is_one_too_many(cluster, seen, present)
    }

    clashes.append(window_clashes(cluster, step))
    if overfull_hour(cluster, step, present) is some(hour) { clashes.push(:too_many_down(hour)) }
  }

  if ahead.any(step => step.work != job.work) { clashes.push(:other_work) }
  if server_clash(cluster, job) is some(clash) { clashes.push(clash) }
  Booking { job, start, is_past: false, clashes }
}

fn window_clashes(cluster: Cluster, step: BookedStep) -> List<Clash> {
  claim result.is_empty() != has_lost_its_window(cluster, step)

  var clashes = List<Clash>()
  for server in cluster.servers {
    if server.id != step.server_id { continue }
    for freeze in cluster.freezes {
      if freeze.scope.has(server) and freeze.from < step.until() and step.start < freeze.until {
        clashes.push(:frozen(server.name, freeze.name))
      }
    }

    if not server.week.has_room(step.start, step.work.length(), step.work.impact) {
      clashes.push(:no_window(server.name))
    }
  }

  clashes
}

// The first hour in which this step is down and more copies are than can be spared.
fn overfull_hour(cluster: Cluster, step: BookedStep, present: Present) -> Int? {
  claim (result is not none) == is_one_too_many(cluster, step, present)

  for hour in step.start..step.until() {
    down =
      cluster.booked.count(other => other.is_down_at(hour) and other.until() > present.this_hour)
    if step.is_down_at(hour) and down > cluster.spare { return hour }
  }

  none
}

fn server_clash(cluster: Cluster, job: Job) -> Clash? {
  claim (result is not none)
    == (is_on_other_servers(cluster, job) or has_another_main(cluster, job))

  for server in cluster.servers {
    is_booked = cluster.booked.any(step => step.job_id == job.id and step.server_id == server.id)
    if is_booked != job.scope.has(server) { return :other_servers }
  }

  main_id = cluster.servers[cluster.main()].id
  has_other_main = cluster.booked.any(
    step => step.job_id == job.id and step.is_main != (step.server_id == main_id)
  )
  if job.scope == :everywhere and has_other_main { :other_main } else { none }
}

// The jobs' bookings, in the jobs' order.
pub fn bookings(workspace: Workspace, present: Present) -> List<Booking> {
  workspace.jobs.filter_map(job => Booking.of(workspace.cluster, job, present))
}
