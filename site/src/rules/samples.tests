// Small clusters for the tests of the rules. Their hours count from the calendar's first Monday.
import json
import random
import ./calendar { Hour, Present }
import ./cluster {
  BookedHour, BookedStep, Cluster, Freeze, Scope, Server, Spare, UndoHours, Work, WorkHours,
}
import ./plan { Planner }
import ./week { Access, Impact, Week }
import ./workspace { Job, Workspace }

// Each window is its first hour and its length.
pub fn week_with(windows: [(Int, Int)], access: Access = :free) -> Week {
  var week = Week.filled(:untouchable)
  for (from, length) in windows {
    for hour in from..from + length { week.hours[hour % 168] = access }
  }

  week
}

// The last week is the main server's. A server's id is its position plus 10, so that a test
// notices if the two are confused.
pub fn cluster_of(weeks: [Week], spare: Spare = 1, freezes: List<Freeze> = []) -> Cluster {
  servers = List.filled_by(weeks.size, at => {
    Server { id: at + 10, name: "db-{at}", team: "", week: weeks[at] }
  })

  Cluster { servers, spare, freezes }
}

pub fn freeze(from: Hour, until: Hour, scope: Scope = :everywhere) -> Freeze {
  Freeze { id: 100 + from, name: "Freeze", scope, from, until }
}

pub fn downtime(hours: WorkHours, undo: UndoHours) -> Work {
  Work { impact: :downtime, hours, undo }
}

pub fn slowdown(hours: WorkHours, undo: UndoHours) -> Work {
  Work { impact: :slowdown, hours, undo }
}

// A booking of one step.
pub fn booked(server_id: Int, start: BookedHour, work: Work) -> BookedStep {
  BookedStep { job_id: 100 + start, server_id, start, work, is_main: true }
}

// It's read as a saved file is, so that its servers keep their ids.
pub fn workspace_of(cluster: Cluster, patch: Work, jobs: List<Job> = []) -> Workspace {
  text = json.fill(`{"cluster": ?, "patch": ?, "target": 72, "jobs": ?}`, cluster, patch, jobs)
  json.try_decode<Workspace>(text) else panic("the sample contradicts itself")
}

// The trio is the standbys db1 and db2 and the main server db3, whose ids are 10 to 12, and which
// are free on Sat 00:00–06:00. The jobs A, B and C, with ids 1 to 3, are on each in turn.
pub fn trio(spare: Spare = 1) -> Workspace {
  var cluster = cluster_of(List.filled(3, week_with([(120, 6)])), spare: spare)
  var jobs = List<Job>()
  for at, name in ["A", "B", "C"] {
    cluster.servers[at].name = "db{at + 1}"
    jobs.push(Job { id: at + 1, name, scope: :only(at + 10), work: downtime(4, 2) })
  }

  var workspace = workspace_of(cluster, downtime(2, 1), jobs: jobs)
  workspace.set_patch(workspace.patch, 168)
  workspace
}

// Its id in the trio will be 4.
pub const all_job = Job { id: 0, name: "All", scope: :everywhere, work: downtime(2, 1) }

pub fn trio_and_all() -> Workspace {
  var workspace = trio()
  workspace.save_job(all_job)
  workspace
}

pub fn job_named(workspace: Workspace, name: Str) -> Job {
  workspace.jobs.first_where(job => job.name == name) else panic("there's no job called {name}")
}

pub fn on_the_hour(hour: Int) -> Present { Present { this_hour: hour, now: hour } }

pub fn partway_through(hour: Int) -> Present { Present { this_hour: hour, now: hour + 1 } }

// Books a job's plan for this arrival, as the page does. A job that never fits is left alone.
pub fn book(edit workspace: Workspace, name: Str, arrival: Int = 9) {
  job = job_named(workspace, name)
  cluster = workspace.cluster_for_planning(job, on_the_hour(arrival))
  planner = Planner.of(cluster, job.work) else return
  expect workspace.book(
    job,
    cluster.servers.map(it => it.id),
    planner.plan(arrival).steps,
    on_the_hour(arrival),
  )
}

type Early = Int where 0 <= it <= 13
type Brief = Int where 1 <= it <= 5
type Few = Int where 1 <= it <= 3
type Place = Int where 0 <= it <= 4

type Window { from: Early, length: Brief }
type DrawnWeek { first: Window, second: Window, reduced: Window }
type DrawnFreeze { window: Window, is_next_week: Bool, server: Place? }

// A cluster and some work, for tests to generate. The windows crowd around Monday's midnight, so
// that the servers compete for them.
pub type Drawn {
  main: DrawnWeek,
  standbys: [DrawnWeek; 4],
  standby_count: Place,
  spare: Few,
  freezes: [DrawnFreeze?; 3],
  hours: Few,
  has_undo: Bool,
  is_slowdown: Bool,
}

pub fn Drawn.cluster(self) -> Cluster {
  weeks = @standbys[..@standby_count].map(drawn => drawn.week()) + [@main.week()]
  var freezes = List<Freeze>()
  for drawn in @freezes.filter_map(it => it) {
    from = drawn.window.from + if drawn.is_next_week { 332 } else { 164 }
    scope: Scope = if drawn.server is some(at) { :only(at % weeks.size + 10) } else { :everywhere }
    freezes.push(Freeze {
      ..freeze(from, from + drawn.window.length, scope: scope),
      id: freezes.size,
    })
  }

  cluster_of(weeks, spare: @spare, freezes: freezes)
}

pub fn Drawn.work(self) -> Work {
  Work {
    impact: if @is_slowdown { :slowdown } else { :downtime },
    hours: @hours,
    undo: Int(@has_undo),
  }
}

fn DrawnWeek.week(self) -> Week {
  var week = week_with([(164 + @reduced.from, @reduced.length)], access: :reduced)
  for window in [@first, @second] {
    for hour in window.from..=window.from + window.length { week.hours[(164 + hour) % 168] = :free }
  }

  week
}

// A cluster with windows all over the week, and freezes of up to three weeks that begin in the
// first two. Half of the windows gather at three busy hours, so that servers still compete.
pub fn scattered(seed: u64, server_count: Size) -> Cluster {
  var rng = random.new(seed)
  busy = [rng.below(168), rng.below(168), rng.below(168)]
  var weeks = List<Week>()
  for _ in 0..server_count {
    var week = Week.filled(:untouchable)
    for access in [Access.reduced, :reduced, :free, :free, :free, :free] {
      from = if rng.below(2) == 0 { busy[rng.below(3)] + rng.below(6) } else { rng.below(168) }
      for hour in from..=from + rng.below(8) { week.hours[hour % 168] = access }
    }

    weeks.push(week)
  }

  var freezes = List<Freeze>()
  for id in 1..=rng.below(4) {
    (from, longest) = (rng.below(336), [6, 72, 504][rng.below(3)])
    scope: Scope = if rng.below(3) == 0 { :everywhere } else { :only(10 + rng.below(server_count)) }
    freezes.push(Freeze { ..freeze(from, from + 1 + rng.below(longest), scope: scope), id })
  }

  cluster_of(weeks, spare: 1 + rng.below(max(server_count - 2, 1)), freezes: freezes)
}

// Work that fits some of those windows, and not others.
pub fn scattered_work(seed: u64) -> Work {
  var rng = random.new(~seed)
  impact: Impact = if rng.below(4) == 0 { :slowdown } else { :downtime }
  Work { impact, hours: 1 + rng.below(3), undo: rng.below(3) }
}

// Adds booked steps in the first three weeks. Most begin in or just before some server's window, so
// that they get in the way, and some are on a server that's outside the cluster, as a job sees it.
pub fn with_bookings(take cluster: Cluster, seed: u64) -> Cluster {
  var rng = random.new(seed +% 7)
  for job_id in 0..=rng.below(16) {
    week = cluster.servers[rng.below(cluster.servers.size)].week
    var start = 4 + rng.below(504)
    for _ in 0..168 {
      if week.hours[start % 168] != :free { start += 1 }
    }

    impact: Impact = if rng.below(4) == 0 { :slowdown } else { :downtime }
    work = Work { impact, hours: 1 + rng.below([3, 3, 8, 100][rng.below(4)]), undo: rng.below(3) }
    server_id = 10 + rng.below(cluster.servers.size + 1)
    step = BookedStep { ..booked(server_id, start - 2 + rng.below(7), work), job_id }
    is_taken = cluster.booked.any(it => {
      it.server_id == server_id and it.span().overlap(step.span()) is not none
    })

    if not is_taken { cluster.booked.push(step) }
  }

  cluster
}
