// Everything that the administrator has entered, and each way in which she can change it.
import json { Json }
import ./cluster { Cluster, Freeze, Scope, Server, Spare, Work, max_servers }
import ./request { Request }
import ./week { Access, Block, Week, is_in_block, opened, week_hours }

// The id of a job or a freeze that hasn't been saved yet.
pub const unsaved = 0

pub data Job { key id: Int, name: Text, scope: Scope, work: Work }
pub Job is Json

pub type TargetHours = Int where 1 <= it <= 8760

// `target` is how soon the patch ought to be on every server.
pub type Workspace {
  pub readonly cluster: Cluster,
  pub readonly patch: Work,
  pub readonly target: TargetHours,
  pub readonly jobs: List<Job>,
}
  claim are_distinct(@cluster.servers.map(server => server.id))
  claim are_distinct(@cluster.freezes.map(freeze => freeze.id))
  claim are_distinct(@jobs.map(job => job.id))

  // No job or freeze is for a server that isn't there.
  // allow(slow-guard): the inner loop is over six servers at most.
  claim every job in @jobs { is_known(job.scope, @cluster.servers) }
  // allow(slow-guard): the inner loop is over six servers at most.
  claim every freeze in @cluster.freezes { is_known(freeze.scope, @cluster.servers) }

pub Workspace is Json

// A main server by itself, on which nothing has been agreed yet.
pub fn Workspace.new() -> Workspace {
  main = Server { id: 1, name: "db-main", team: "", week: Week.filled(:untouchable) }
  Workspace {
    cluster: Cluster { servers: [main], spare: 1, freezes: [] },
    patch: Work { impact: :downtime, hours: 2, undo: 1 },
    target: 168,
    jobs: [],
  }
}

fn are_distinct(ids: [Int]) -> Bool {
  claim result == every later in 0..ids.size {
    every earlier in 0..later { ids[earlier] != ids[later] }
  }

  for at, id in ids {
    if ids[..at].has(id) { return false }
  }

  true
}

fn is_known(scope: Scope, servers: [Server]) -> Bool { servers.any(server => scope.has(server)) }

fn unused_id(ids: [Int]) -> Int {
  claim result > unsaved and every id in ids { id < result }

  max(ids.max() else unsaved, unsaved) + 1
}

pub fn Workspace.cluster_for(self, job: Job) -> Cluster {
  @cluster.within(job.scope) else panic("a workspace's jobs are for its own servers")
}

// Servers are named by their ids, and a change to one that another tab has removed does nothing.
fn Workspace.position_of(self, id: Int) -> Size? {
  @cluster.servers.find_where(server => server.id == id)
}

// Whether the servers' weeks are all that differs.
spec fn is_repainted(before: Workspace, after: Workspace) -> Bool {
  has_same_work(before, after)
    and after.cluster.spare == before.cluster.spare
    and after.cluster.freezes == before.cluster.freezes
    and after.cluster.servers.size == before.cluster.servers.size
    and every at, server in after.cluster.servers {
      server == Server { ..before.cluster.servers[at], week: server.week }
    }
}

spec fn has_same_work(before: Workspace, after: Workspace) -> Bool {
  after.patch == before.patch and after.target == before.target and after.jobs == before.jobs
}

pub fn Workspace.paint(edit self, server_id: Int, block: Block, access: Access) {
  // It paints that block on that server, and changes nothing else.
  claim is_repainted(old self, self)
  claim every at, server in old @cluster.servers {
    every slot, was in server.week.hours {
      is_painted = server.id == server_id and is_in_block(block, slot)
      @cluster.servers[at].week.hours[slot] == if is_painted { access } else { was }
    }
  }

  at = @position_of(server_id) else return
  @cluster.servers[at].week.paint(block, access)
}

pub fn Workspace.grant(edit self, request: Request) {
  // It opens the hours that were asked for on that server, and changes nothing else.
  claim is_repainted(old self, self)
  claim every at, server in old @cluster.servers {
    every slot, was in server.week.hours {
      is_asked = server.id == request.server_id
        and any hour in request.hours { hour.floor_mod(week_hours) == slot }
      @cluster.servers[at].week.hours[slot]
        == if is_asked { opened(was, request.impact) } else { was }
    }
  }

  // No hour that had been agreed is lost.
  claim every at, server in old @cluster.servers {
    every slot, was in server.week.hours {
      now = @cluster.servers[at].week.hours[slot]
      now == was or now == :free or was == :untouchable
    }
  }

  at = @position_of(request.server_id) else return
  for hour in request.hours { @cluster.servers[at].week.open(hour, request.impact) }
}

pub fn Workspace.rename_server(edit self, id: Int, name: Str, team: Str) {
  at = @position_of(id) else return
  @cluster.servers[at].name = name
  @cluster.servers[at].team = team
}

pub fn Workspace.add_standby(edit self, name: Str, team: Str, week: Week) {
  if @cluster.servers.size == max_servers { return }
  id = unused_id(@cluster.servers.map(server => server.id))
  @cluster.servers.insert(@cluster.main(), Server { id, name, team, week })
}

pub fn Workspace.make_main(edit self, id: Int) {
  at = @position_of(id) else return
  @cluster.servers.swap(at, @cluster.main())
}

// The standby's own jobs and freezes go with it, and the cluster has one copy fewer to spare.
pub fn Workspace.remove_standby(edit self, id: Int) {
  at = @position_of(id) else return
  if at == @cluster.main() { return }
  @jobs.retain(job => job.scope != :only(id))
  @cluster.freezes.retain(freeze => freeze.scope != :only(id))
  _ = @cluster.servers.remove(at)
  if @cluster.spare > 1 { @cluster.spare -= 1 }
}

pub fn Workspace.set_spare(edit self, spare: Spare) { @cluster.spare = spare }

pub fn Workspace.set_patch(edit self, patch: Work, target: TargetHours) {
  (@patch, @target) = (patch, target)
}

// Replaces the job that has this one's id, or else adds it with an id of its own.
pub fn Workspace.save_job(edit self, job: Job) {
  if not is_known(job.scope, @cluster.servers) { return }
  match @jobs.find_where(other => other.id == job.id) {
    some(at) => @jobs[at] = job
    none => @jobs.push(Job { ..job, id: unused_id(@jobs.map(other => other.id)) })
  }
}

pub fn Workspace.remove_job(edit self, id: Int) { @jobs.retain(job => job.id != id) }

// Replaces the freeze that has this one's id, or else adds it with an id of its own.
pub fn Workspace.save_freeze(edit self, freeze: Freeze) {
  if not is_known(freeze.scope, @cluster.servers) { return }
  id = unused_id(@cluster.freezes.map(other => other.id))
  match @cluster.freezes.find_where(other => other.id == freeze.id) {
    some(at) => @cluster.freezes[at] = freeze
    none => @cluster.freezes.push(Freeze { ..freeze, id })
  }
}

pub fn Workspace.remove_freeze(edit self, id: Int) {
  @cluster.freezes.retain(freeze => freeze.id != id)
}
