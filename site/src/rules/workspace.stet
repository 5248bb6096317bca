// Everything that the administrator has entered, and each way in which she can change it.
import json { Json }
import ./calendar { Present }
import ./cluster {
  BookedHour, BookedStep, Cluster, Freeze, Scope, Server, Spare, Work, end_of, is_booked, is_for,
  is_under_way, max_servers,
}
import ./plan { Step, is_safe, is_still_safe }
import ./request { Request }
import ./week { Access, Block, Week, is_in_block, opened, week_hours }

// The id of a job or a freeze that hasn't been saved yet.
pub const unsaved = 0

pub data Job { key id: Int, name: Text, scope: Scope, work: Work }
pub Job is Json

pub type TargetHours = Int where 1 <= it <= 8760

// `target` is how soon the patch ought to be on every server.
pub type Workspace {
  pub readonly cluster: Cluster,
  pub readonly patch: Work,
  pub readonly target: TargetHours,
  pub readonly jobs: List<Job>,
}
  claim are_distinct(@cluster.servers.map(server => server.id))
  claim are_distinct(@cluster.freezes.map(freeze => freeze.id))
  claim are_distinct(@jobs.map(job => job.id))

  // No job or freeze is for a server that isn't there.
  // allow(slow-guard): the inner loop is over six servers at most.
  claim every job in @jobs { is_known(job.scope, @cluster.servers) }
  // allow(slow-guard): the inner loop is over six servers at most.
  claim every freeze in @cluster.freezes { is_known(freeze.scope, @cluster.servers) }

  // Each booked step has its job and its server. No server has two at once, or two for one job.
  claim are_accounted_for(@cluster.booked, @jobs, @cluster.servers)
  claim are_apart(@cluster.booked)

pub Workspace is Json

// A main server by itself, on which nothing has been agreed yet.
pub fn Workspace.new() -> Workspace {
  main = Server { id: 1, name: "db-main", team: "", week: Week.filled(:untouchable) }
  Workspace {
    cluster: Cluster { servers: [main], spare: 1, freezes: [] },
    patch: Work { impact: :downtime, hours: 2, undo: 1 },
    target: 168,
    jobs: [],
  }
}

fn are_distinct(ids: [Int]) -> Bool {
  claim result == every later in 0..ids.size {
    every earlier in 0..later { ids[earlier] != ids[later] }
  }

  for at, id in ids {
    if ids[..at].has(id) { return false }
  }

  true
}

fn is_known(scope: Scope, servers: [Server]) -> Bool {
  claim result == any server in servers { is_for(scope, server) }

  servers.any(server => scope.has(server))
}

fn are_accounted_for(booked: [BookedStep], jobs: [Job], servers: [Server]) -> Bool {
  booked.all(step => {
    jobs.any(job => job.id == step.job_id) and servers.any(server => server.id == step.server_id)
  })
}

pub spec fn is_apart(a: BookedStep, b: BookedStep) -> Bool {
  a.server_id != b.server_id
    or (a.job_id != b.job_id and (end_of(a) <= b.start or end_of(b) <= a.start))
}

fn are_apart(booked: [BookedStep]) -> Bool {
  claim result == every later in 0..booked.size {
    every earlier in 0..later { is_apart(booked[earlier], booked[later]) }
  }

  for at, step in booked {
    for other in booked[..at] {
      is_at_once = other.start < step.until() and step.start < other.until()
      if other.server_id == step.server_id and (is_at_once or other.job_id == step.job_id) {
        return false
      }
    }
  }

  true
}

fn unused_id(ids: [Int]) -> Int {
  claim result > unsaved and every id in ids { id != result }

  // A file may already have the largest id that there is, and then this takes the first gap.
  var id = max(ids.max() else unsaved, unsaved).checked_add(1) else unsaved + 1
  while ids.has(id) { id += 1 }
  id
}

// The cluster with just a job's servers, which is enough to tell whether it ever fits.
pub fn Workspace.part_for(self, job: Job) -> Cluster {
  @cluster.within(job.scope) else panic("a workspace's jobs are for its own servers")
}

pub fn Workspace.cluster_for(self, job: Job, present: Present) -> Cluster {
  // A job is planned on its own servers, against every freeze, every other job's booking, and its
  // own steps that are under way.
  claim result.servers == @cluster.servers.filter(server => is_for(job.scope, server))
  claim result.freezes == @cluster.freezes and result.spare == @cluster.spare
  claim result.booked
    == @cluster.booked.filter(step => step.job_id != job.id or is_under_way(step, present))

  var part = @part_for(job)
  part.booked.retain(step => step.job_id != job.id or step.is_under_way(present))
  part
}

// It's empty if the job isn't booked.
pub fn Workspace.booking_of(self, job_id: Int) -> List<BookedStep> {
  @cluster.booked.filter(step => step.job_id == job_id)
}

// When the last of a job's steps that are under way ends. It's none if there are none.
pub fn Workspace.under_way_until(self, job_id: Int, present: Present) -> Int? {
  spec under_way =
    @cluster.booked.filter(step => step.job_id == job_id and is_under_way(step, present))
  claim if result is some(end) {
    (any step in under_way { end_of(step) == end })
      and every step in under_way { end_of(step) <= end }
  } else {
    under_way.size == 0
  }

  steps = @cluster.booked.filter(step => step.job_id == job_id and step.is_under_way(present))
  steps.map(step => step.until()).max()
}

// Servers are named by their ids, and a change to one that another tab has removed does nothing.
fn Workspace.position_of(self, id: Int) -> Size? {
  @cluster.servers.find_where(server => server.id == id)
}

// Whether the servers' weeks are all that differs.
spec fn is_repainted(before: Workspace, after: Workspace) -> Bool {
  has_same_work(before, after)
    and has_same_limits(before.cluster, after.cluster)
    and after.cluster.servers.size == before.cluster.servers.size
    and every at, server in after.cluster.servers {
      server == Server { ..before.cluster.servers[at], week: server.week }
    }
}

spec fn has_same_limits(before: Cluster, after: Cluster) -> Bool {
  after.freezes == before.freezes and after.spare == before.spare and after.booked == before.booked
}

spec fn has_same_work(before: Workspace, after: Workspace) -> Bool {
  after.patch == before.patch and after.target == before.target and after.jobs == before.jobs
}

pub fn Workspace.paint(edit self, server_id: Int, block: Block, access: Access) {
  // It paints that block on that server, and changes nothing else.
  claim is_repainted(old self, self)
  claim every at, server in old @cluster.servers {
    every slot, was in server.week.hours {
      is_painted = server.id == server_id and is_in_block(block, slot)
      @cluster.servers[at].week.hours[slot] == if is_painted { access } else { was }
    }
  }

  at = @position_of(server_id) else return
  @cluster.servers[at].week.paint(block, access)
}

pub fn Workspace.grant(edit self, request: Request) {
  // It opens the hours that were asked for on that server, and changes nothing else.
  claim is_repainted(old self, self)
  claim every at, server in old @cluster.servers {
    every slot, was in server.week.hours {
      is_asked = server.id == request.server_id
        and any hour in request.hours { hour.floor_mod(week_hours) == slot }
      @cluster.servers[at].week.hours[slot]
        == if is_asked { opened(was, request.impact) } else { was }
    }
  }

  // No hour that had been agreed is lost.
  claim every at, server in old @cluster.servers {
    every slot, was in server.week.hours {
      now = @cluster.servers[at].week.hours[slot]
      now == was or now == :free or was == :untouchable
    }
  }

  at = @position_of(request.server_id) else return
  for done, hour in request.hours {
    // The prover can find these by itself, but only by a long search.
    invariant is_repainted(old self, self)
    invariant every other, server in old @cluster.servers {
      other == at or @cluster.servers[other] == server
    }

    invariant every slot, was in (old @cluster.servers)[at].week.hours {
      is_asked = any earlier in request.hours[..done] { earlier.floor_mod(week_hours) == slot }
      @cluster.servers[at].week.hours[slot]
        == if is_asked { opened(was, request.impact) } else { was }
    }

    @cluster.servers[at].week.open(hour, request.impact)
  }
}

pub fn Workspace.rename_server(edit self, id: Int, name: Str, team: Str) {
  claim has_same_work(old self, self) and has_same_limits(old @cluster, @cluster)
  claim @cluster.servers.size == old @cluster.servers.size
  claim every at, server in old @cluster.servers {
    @cluster.servers[at] == if server.id == id { Server { ..server, name, team } } else { server }
  }

  at = @position_of(id) else return
  @cluster.servers[at].name = name
  @cluster.servers[at].team = team
}

pub fn Workspace.add_standby(edit self, name: Str, team: Str, week: Week) {
  spec main = old @cluster.servers.size - 1
  claim has_same_work(old self, self) and has_same_limits(old @cluster, @cluster)
  claim if main + 1 == max_servers { @cluster.servers == old @cluster.servers }

  // It goes just before the main server, which stays the main one.
  claim if main + 1 < max_servers {
    added = Server { id: @cluster.servers[main].id, name, team, week }
    @cluster.servers == old @cluster.servers[..main] + [added] + old @cluster.servers[main..]
  }

  if @cluster.servers.size == max_servers { return }
  id = unused_id(@cluster.servers.map(server => server.id))
  @cluster.servers.insert(@cluster.main(), Server { id, name, team, week })
}

pub fn Workspace.make_main(edit self, id: Int) {
  claim has_same_work(old self, self) and has_same_limits(old @cluster, @cluster)
  claim is_permutation(@cluster.servers, old @cluster.servers)
  claim if is_known(:only(id), @cluster.servers) { @cluster.servers[@cluster.main()].id == id }
  claim if not is_known(:only(id), @cluster.servers) { self == old self }

  at = @position_of(id) else return
  @cluster.servers.swap(at, @cluster.main())
}

// The standby's own jobs, freezes and booked steps go with it, and there's one copy fewer to spare.
pub fn Workspace.remove_standby(edit self, id: Int) {
  spec is_standby = any at in 0..old @cluster.main() { old @cluster.servers[at].id == id }
  claim if not is_standby { self == old self }
  claim if is_standby {
    @cluster.servers == (old @cluster.servers).filter(server => server.id != id)
      and @cluster.freezes == (old @cluster.freezes).filter(freeze => freeze.scope != :only(id))
      and @jobs == (old @jobs).filter(job => job.scope != :only(id))
      and @cluster.spare == max(old @cluster.spare - 1, min(old @cluster.spare, 1))
      and @patch == old @patch
      and @target == old @target
  }

  // A step on another server only goes if its job does.
  claim if is_standby {
    @cluster.booked == (old @cluster.booked).filter(step => {
      step.server_id != id and any job in @jobs { job.id == step.job_id }
    })
  }

  // No server that's left is freed from a freeze.
  claim every server in @cluster.servers {
    every freeze in old @cluster.freezes {
      if is_for(freeze.scope, server) { @cluster.freezes.has(freeze) }
    }
  }

  at = @position_of(id) else return
  if at == @cluster.main() { return }
  @jobs.retain(job => job.scope != :only(id))
  @cluster.freezes.retain(freeze => freeze.scope != :only(id))
  @cluster.booked.retain(step => step.server_id != id and @jobs.any(job => job.id == step.job_id))
  _ = @cluster.servers.remove(at)
  if @cluster.spare > 1 { @cluster.spare -= 1 }
}

pub fn Workspace.set_spare(edit self, spare: Spare) {
  claim has_same_work(old self, self) and @cluster == Cluster { ..old @cluster, spare }

  @cluster.spare = spare
}

pub fn Workspace.set_patch(edit self, patch: Work, target: TargetHours) {
  claim @patch == patch and @target == target and @cluster == old @cluster and @jobs == old @jobs

  (@patch, @target) = (patch, target)
}

// Replaces a job if that's still there as it was, or else adds this one with an id of its own.
pub fn Workspace.save_job(edit self, job: Job, replacing: Job? = none) {
  spec before = old @jobs
  claim @cluster == old @cluster and @patch == old @patch and @target == old @target
  claim if not is_known(job.scope, @cluster.servers) {
    @jobs == before
  } else if replacing is some(was) and before.has(was) {
    @jobs == before.map(other => if other == was { Job { ..job, id: was.id } } else { other })
  } else {
    @jobs.last() is some(added) and @jobs == before + [Job { ..job, id: added.id }]
  }

  if not is_known(job.scope, @cluster.servers) { return }
  match @jobs.find_where(other => other == replacing) {
    some(at) => @jobs[at] = Job { ..job, id: @jobs[at].id }
    none => @jobs.push(Job { ..job, id: unused_id(@jobs.map(other => other.id)) })
  }
}

pub fn Workspace.remove_job(edit self, id: Int) {
  claim is_rebooked(old @cluster, @cluster) and @patch == old @patch and @target == old @target
  claim @jobs == (old @jobs).filter(job => job.id != id)
  claim @cluster.booked == (old @cluster.booked).filter(step => step.job_id != id)

  @cancel_booking(id)
  @jobs.retain(job => job.id != id)
}

// Whether the booked steps are all that differs.
spec fn is_rebooked(before: Cluster, after: Cluster) -> Bool {
  after == Cluster { ..before, booked: after.booked }
}

// Whether a booked step fixes this step of a job's plan.
pub spec fn fixes(booked: BookedStep, job: Job, server_ids: [Int], step: Step) -> Bool {
  booked.job_id == job.id
    and booked.server_id == server_ids[step.server]
    and booked.start == step.start
    and booked.work == job.work
    and booked.is_main == (step.server == server_ids.size - 1)
}

// Fixes the steps of a plan that was made for this job on these servers, in place of any booking
// that it has. It returns false if that plan can't be followed any longer, or if the job has a
// step under way.
pub fn Workspace.book(
  edit self,
  job: Job,
  server_ids: [Int],
  steps: [Step],
  present: Present,
) -> Bool {
  spec others = (old @cluster.booked).filter(step => step.job_id != job.id)
  claim result
    == ((old @jobs).has(job)
      and (every step in old @cluster.booked {
        step.job_id != job.id or not is_under_way(step, present)
      })
      and (old self).cluster_for(job, present).servers.map(server => server.id) == server_ids
      and is_safe((old self).cluster_for(job, present), job.work, present.now, steps)
      and every step in steps { 0 <= step.start < 91_000_000 })
  claim if not result { self == old self }

  // No other booking moves, and this one has just the steps that were shown.
  claim has_same_work(old self, self) and is_rebooked(old @cluster, @cluster)
  claim if result {
    @cluster.booked.size == others.size + steps.size
      and @cluster.booked[..others.size] == others
      and every at, step in steps {
        fixes(@cluster.booked[others.size + at], job, server_ids, step)
      }
  }

  // No step leaves the schedule while its server is still held for it.
  claim every was in old @cluster.booked {
    if is_under_way(was, present) { @cluster.booked.has(was) }
  }

  if not @jobs.has(job) or @under_way_until(job.id, present) is not none { return false }
  part = @cluster_for(job, present)
  is_valid = part.servers.map(server => server.id) == server_ids
    and is_still_safe(part, job.work, present, steps)
    and steps.all(step => BookedHour.of(step.start) is not none)
  if not is_valid { return false }
  added = steps.map(step => BookedStep {
    job_id: job.id,
    server_id: server_ids[step.server],
    start: BookedHour(step.start),
    work: job.work,
    is_main: step.server == part.main(),
  })

  proof additions_are_apart(part, job, server_ids, steps, present.now, added)
  @cluster.booked = part.booked + added
  true
}

// What the workspace would be once that plan was booked, if it can be.
pub fn Workspace.with_booking(
  self,
  job: Job,
  server_ids: [Int],
  steps: [Step],
  present: Present,
) -> Workspace? {
  var trial = copy self
  if trial.book(job, server_ids, steps, present) { trial } else { none }
}

// A safe plan has one step for each server, in hours for which that isn't booked.
proof fn additions_are_apart(
  part: Cluster,
  job: Job,
  server_ids: [Int],
  steps: [Step],
  arrival: Int,
  added: [BookedStep],
) {
  require part.servers.map(server => server.id) == server_ids and are_distinct(server_ids)
  require is_safe(part, job.work, arrival, steps) and are_apart(part.booked)
  require every other in part.booked { other.job_id != job.id }
  require added.size == steps.size
    and every at, step in steps { fixes(added[at], job, server_ids, step) }

  claim every later in 0..part.booked.size + added.size {
    every earlier in 0..later {
      is_apart((part.booked + added)[earlier], (part.booked + added)[later])
    }
  }

  has_each_once(steps)
  prove every at, step in steps {
    every other in part.booked { is_apart(other, added[at]) }
  } by {
    hour = max(step.start, other.start)
    prove hour >= end_of(added[at]) or not is_booked(part, step.server, hour)
  }
}

proof fn has_each_once(steps: [Step]) {
  require every server in 0..steps.size {
    any step in steps { step.server == server }
  }

  claim every later in 0..steps.size {
    every earlier in 0..later { steps[earlier].server != steps[later].server }
  }

  pigeonhole(range_list(0, steps.size), server => server, steps.map(step => Int(step.server)))
}

pub fn Workspace.cancel_booking(edit self, job_id: Int) {
  claim has_same_work(old self, self) and is_rebooked(old @cluster, @cluster)
  claim @cluster.booked == (old @cluster.booked).filter(step => step.job_id != job_id)

  @cluster.booked.retain(step => step.job_id != job_id)
}

// Whether this step is that job's, and its start hasn't passed.
spec fn is_movable(step: BookedStep, job_id: Int, present: Present) -> Bool {
  step.job_id == job_id and step.start >= present.now
}

pub fn Workspace.steps_to_put_off(self, job_id: Int, present: Present) -> List<BookedStep> {
  claim result == @cluster.booked.filter(step => is_movable(step, job_id, present))

  @cluster.booked.filter(step => step.job_id == job_id and step.start >= present.now)
}

// Whether another job has this step's server in any of its hours a week later.
spec fn is_in_the_way(other: BookedStep, step: BookedStep) -> Bool {
  other.job_id != step.job_id
    and other.server_id == step.server_id
    and other.start < end_of(step) + 168
    and step.start + 168 < end_of(other)
}

fn first_in_the_way(booked: [BookedStep], step: BookedStep) -> BookedStep? {
  claim if result is some(other) {
    booked.has(other) and is_in_the_way(other, step)
  } else {
    every other in booked { not is_in_the_way(other, step) }
  }

  booked.first_where(other => {
    other.job_id != step.job_id
      and other.server_id == step.server_id
      and other.start < step.until() + week_hours
      and step.start + week_hours < other.until()
  })
}

// What came of putting a booking off. `start` is the new start of the earliest step that moved.
pub type PutOff = moved(start: Int) | changed | all_started | too_far | taken(by: BookedStep)

// Starts a booking's steps a week later, apart from those whose start has passed. `seen` is the
// booking as it was shown. Any clash but two steps on one server is left for the flags to show.
pub fn Workspace.put_off(edit self, job_id: Int, seen: [BookedStep], present: Present) -> PutOff {
  spec before = old @cluster.booked
  spec is_as_seen = before.filter(step => step.job_id == job_id) == seen
  spec movable = before.filter(step => is_movable(step, job_id, present))
  claim (result is :moved(_))
    == (is_as_seen and movable.size > 0 and every step in movable {
      step.start + 168 < 91_000_000 and every other in before { not is_in_the_way(other, step) }
    })

  claim match result {
    :moved(start) => (any step in movable { start == step.start + 168 })
      and every step in movable { start <= step.start + 168 }
    :changed => not is_as_seen
    :all_started => movable.size == 0
    :too_far => any step in movable { step.start + 168 >= 91_000_000 }
    :taken(other) => before.has(other) and any step in movable { is_in_the_way(other, step) }
  }

  claim result is :moved(_) or self == old self
  claim has_same_work(old self, self) and is_rebooked(old @cluster, @cluster)
  claim @cluster.booked.size == before.size
  claim every at, was in before {
    is_moved = result is :moved(_) and is_movable(was, job_id, present)
    @cluster.booked[at].start == was.start + if is_moved { 168 } else { 0 }
  }

  // Each step keeps its server, its weekday, its time of day and its length.
  claim every at, was in before {
    step = @cluster.booked[at]
    step == BookedStep { ..was, start: step.start } and step.start % 168 == was.start % 168
  }

  // No other booking moves or is lost.
  claim every was in before { was.job_id == job_id or @cluster.booked.has(was) }

  // A step that waited for another's undo time still does, so the main server stays last.
  claim every first, a in before {
    every second, b in before {
      if a.job_id == b.job_id and end_of(a) <= b.start {
        end_of(@cluster.booked[first]) <= @cluster.booked[second].start
      }
    }
  }

  if @booking_of(job_id) != seen { return :changed }
  steps = @steps_to_put_off(job_id, present)
  earliest = steps.map(step => Int(step.start)).min() else return :all_started
  for at, step in steps {
    invariant every done in steps[..at] {
      done.start + 168 < 91_000_000 and every other in before { not is_in_the_way(other, done) }
    }

    if BookedHour.of(step.start + week_hours) is none { return :too_far }
    if first_in_the_way(@cluster.booked, step) is some(other) { return :taken(other) }
  }

  after = @cluster.booked.map(step => {
    if steps.has(step) { BookedStep { ..step, start: step.start + week_hours } } else { step }
  })

  proof moves_keep_apart(@cluster.booked, after, job_id, present)
  @cluster.booked = after
  :moved(earliest + week_hours)
}

// A job has one step on each server, so only another job's could be in a step's way.
proof fn moves_keep_apart(
  before: [BookedStep],
  after: [BookedStep],
  job_id: Int,
  present: Present,
) {
  require are_apart(before) and after.size == before.size
  require every at, was in before {
    after[at] == BookedStep { ..was, start: after[at].start }
      and after[at].start == was.start + if is_movable(was, job_id, present) { 168 } else { 0 }
  }

  require every step in before {
    every other in before {
      not (is_movable(step, job_id, present) and is_in_the_way(other, step))
    }
  }

  claim every later in 0..after.size {
    every earlier in 0..later { is_apart(after[earlier], after[later]) }
  }
}

// Replaces a freeze if that's still there as it was, or else adds this one with an id of its own.
// An id isn't enough to go by, since another tab may have given it to a new freeze.
pub fn Workspace.save_freeze(edit self, freeze: Freeze, replacing: Freeze? = none) {
  spec before = old @cluster.freezes
  claim has_same_work(old self, self)
  claim @cluster == Cluster { ..old @cluster, freezes: @cluster.freezes }
  claim if not is_known(freeze.scope, @cluster.servers) {
    @cluster.freezes == before
  } else if replacing is some(was) and before.has(was) {
    @cluster.freezes
      == before.map(other => if other == was { Freeze { ..freeze, id: was.id } } else { other })
  } else {
    @cluster.freezes.last() is some(added)
      and @cluster.freezes == before + [Freeze { ..freeze, id: added.id }]
  }

  // The only freeze that can be lost is the one that she was looking at.
  claim every other in before { other == replacing or @cluster.freezes.has(other) }

  if not is_known(freeze.scope, @cluster.servers) { return }
  edit freezes = @cluster.freezes
  match freezes.find_where(other => other == replacing) {
    some(at) => freezes[at] = Freeze { ..freeze, id: freezes[at].id }
    none => freezes.push(Freeze { ..freeze, id: unused_id(freezes.map(other => other.id)) })
  }
}

pub fn Workspace.remove_freeze(edit self, id: Int) {
  claim has_same_work(old self, self)
  claim @cluster == Cluster { ..old @cluster, freezes: @cluster.freezes }
  claim @cluster.freezes == (old @cluster.freezes).filter(freeze => freeze.id != id)

  @cluster.freezes.retain(freeze => freeze.id != id)
}
