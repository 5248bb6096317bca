// Everything that the administrator has entered. This file has the saved type, and what always
// holds of it. Each way in which she can change it is in one of the parts, in workspace/.
import json { Json }
import ./calendar { Present }
import ./cluster {
  BookedHour, BookedStep, Cluster, Freeze, Scope, Server, Spare, Work, can_be_saved, end_of,
  is_booked, is_for, is_under_way, max_servers,
}
import ./plan { Step, is_safe, is_still_safe }
import ./request { Request }
import ./week { Access, Block, Week, is_in_block, opened, week_hours }

part workspace/servers, workspace/work, workspace/freezes, workspace/booking, workspace/put_off

// The id of a job or a freeze that hasn't been saved yet.
pub const unsaved = 0

pub data Job { key id: Int, name: Text, scope: Scope, work: Work }
pub Job is Json

pub type TargetHours = Int where 1 <= it <= 8760

// `target` is how soon the patch ought to be on every server.
pub type Workspace {
  pub readonly cluster: Cluster,
  pub readonly patch: Work,
  pub readonly target: TargetHours,
  pub readonly jobs: List<Job>,
}
  claim are_distinct(@cluster.servers.map(server => server.id))
  claim are_distinct(@cluster.freezes.map(freeze => freeze.id))
  claim are_distinct(@jobs.map(job => job.id))

  // No job or freeze is for a server that isn't there.
  // allow(slow-guard): the inner loop is over six servers at most.
  claim every job in @jobs { is_known(job.scope, @cluster.servers) }
  // allow(slow-guard): the inner loop is over six servers at most.
  claim every freeze in @cluster.freezes { is_known(freeze.scope, @cluster.servers) }

  // Each booked step has its job and its server. No server has two at once, or two for one job.
  claim are_accounted_for(@cluster.booked, @jobs, @cluster.servers)
  claim are_apart(@cluster.booked)

pub Workspace is Json

// A main server by itself, on which nothing has been agreed yet.
pub fn Workspace.new() -> Workspace {
  main = Server { id: 1, name: "db-main", team: "", week: Week.filled(:untouchable) }
  Workspace {
    cluster: Cluster { servers: [main], spare: 1, freezes: [] },
    patch: Work { impact: :downtime, hours: 2, undo: 1 },
    target: week_hours,
    jobs: [],
  }
}

fn are_distinct(ids: [Int]) -> Bool {
  claim result == every later in 0..ids.size {
    every earlier in 0..later { ids[earlier] != ids[later] }
  }

  for at, id in ids {
    if ids[..at].has(id) { return false }
  }

  true
}

fn is_known(scope: Scope, servers: [Server]) -> Bool {
  claim result == any server in servers { is_for(scope, server) }

  servers.any(server => scope.has(server))
}

fn are_accounted_for(booked: [BookedStep], jobs: [Job], servers: [Server]) -> Bool {
  booked.all(step => {
    jobs.any(job => job.id == step.job_id) and servers.any(server => server.id == step.server_id)
  })
}

pub spec fn is_apart(a: BookedStep, b: BookedStep) -> Bool {
  a.server_id != b.server_id
    or (a.job_id != b.job_id and (end_of(a) <= b.start or end_of(b) <= a.start))
}

fn are_apart(booked: [BookedStep]) -> Bool {
  claim result == every later in 0..booked.size {
    every earlier in 0..later { is_apart(booked[earlier], booked[later]) }
  }

  for at, step in booked {
    for other in booked[..at] {
      is_at_once = other.start < step.until() and step.start < other.until()
      if other.server_id == step.server_id and (is_at_once or other.job_id == step.job_id) {
        return false
      }
    }
  }

  true
}

fn unused_id(ids: [Int]) -> Int {
  claim result > unsaved and every id in ids { id != result }

  // A file may already have the largest id that there is, and then this takes the first gap.
  var id = max(ids.max() else unsaved, unsaved).checked_add(1) else unsaved + 1
  while ids.has(id) { id += 1 }
  id
}

// The edits' claims use these to say what they leave alone.
spec fn has_same_work(before: Workspace, after: Workspace) -> Bool {
  after.patch == before.patch and after.target == before.target and after.jobs == before.jobs
}

spec fn has_same_limits(before: Cluster, after: Cluster) -> Bool {
  after.freezes == before.freezes and after.spare == before.spare and after.booked == before.booked
}

// Whether the booked steps are all that differs.
spec fn is_rebooked(before: Cluster, after: Cluster) -> Bool {
  after == Cluster { ..before, booked: after.booked }
}
