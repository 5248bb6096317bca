import ./samples {
  book, booked, cluster_of, downtime, freeze, job_named, on_the_hour, slowdown, trio, trio_and_all,
  workspace_of,
}

// The servers' ids are 10, 11 and 12, and the last is the main one.
fn sample() -> Workspace {
  freezes = [freeze(0, 5, scope: :only(10)), freeze(1, 5), freeze(2, 5, scope: :only(11))]
  cluster = cluster_of(List.filled(3, Week.filled(:untouchable)), spare: 2, freezes: freezes)
  Workspace {
    cluster,
    patch: downtime(2, 1),
    target: 72,
    jobs: [job(1, :only(10)), job(2, :everywhere)],
  }
}

fn job(id: Int, scope: Scope) -> Job { Job { id, name: "Job", scope, work: downtime(1, 0) } }

fn server_ids(workspace: Workspace) -> List<Int> {
  workspace.cluster.servers.map(server => server.id)
}

test "a standby takes its own jobs and freezes with it, and one spare copy" {
  var workspace = sample()
  workspace.remove_standby(10)
  expect server_ids(workspace) == [11, 12]
  expect workspace.jobs.map(it => it.id) == [2]
  expect workspace.cluster.freezes.map(it => it.from) == [1, 2]
  expect workspace.cluster.spare == 1
}

test "the main server can't be removed until another has taken its place" {
  var workspace = sample()
  workspace.remove_standby(12)
  expect workspace == sample()
  workspace.make_main(10)
  workspace.remove_standby(12)
  expect server_ids(workspace) == [11, 10]
}

test "standbys are added before the main server, up to six servers in all" {
  var workspace = sample()
  for _ in 0..5 { workspace.add_standby("new", "", Week.filled(:free)) }
  expect server_ids(workspace) == [10, 11, 13, 14, 15, 12]
}

test "a job is replaced or added, unless its server has gone" {
  var workspace = sample()
  workspace.save_job(job(1, :only(11)), replacing: job(1, :only(10)))
  for added in [job(0, :only(12)), job(0, :only(99))] { workspace.save_job(added) }
  expect workspace.jobs == [job(1, :only(11)), job(2, :everywhere), job(3, :only(12))]
}

test "a file that's damaged or contradicts itself isn't read" {
  text = json.encode(sample())
  expect json.try_decode<Workspace>(text) == sample()
  damages = [
    (`"id":11`, `"id":12`),
    (`"only":10`, `"only":7`),
    (`"until":5`, `"until":1`),
    (`["untouchable",`, "["),
  ]
  for (sound, damaged) in damages {
    expect json.try_decode<Workspace>(text.replace(sound, damaged)) is none
  }
}

test "a new freeze doesn't replace one from a file that has the id of an unsaved one" {
  var workspace = sample()
  workspace.cluster.freezes[0].id = unsaved
  workspace.save_freeze(Freeze { ..freeze(7, 9), id: unsaved })
  expect workspace.cluster.freezes.map(it => it.from) == [0, 1, 2, 7]
}

test "a job can be added to a file that has the largest id there is" {
  var workspace = sample()
  workspace.jobs[1].id = Int.max_value()
  workspace.save_job(job(unsaved, :everywhere))
  expect workspace.jobs.map(it => it.id) == [1, Int.max_value(), 2]
}

test "a server, a job and a freeze can be added, whatever ids are in use" (a: Int, b: Int) {
  if a == b { return }
  week = Week.filled(:free)
  servers = [a, b].map(id => Server { id, name: "db", team: "", week })
  freezes = [a, b].map(id => Freeze { ..freeze(0, 5), id })
  jobs = [a, b].map(id => job(id, :everywhere))
  var workspace = workspace_of(Cluster { servers, spare: 1, freezes }, downtime(2, 1), jobs: jobs)
  workspace.add_standby("new", "", week)
  workspace.save_job(job(unsaved, :everywhere))
  workspace.save_freeze(freeze(7, 9))
  expect [workspace.cluster.servers.size, workspace.jobs.size, workspace.cluster.freezes.size]
    == [3, 3, 3]
}

// Each booked step's job, server and start.
fn booked_steps(workspace: Workspace) -> List<(Int, Int, Int)> {
  workspace.cluster.booked.map(step => (step.job_id, step.server_id, Int(step.start)))
}

test "each job is booked around the others, and booking it again replaces its own" {
  var workspace = trio()
  for name in ["A", "B", "C"] { book(edit workspace, name) }
  expect booked_steps(workspace) == [(1, 10, 120), (2, 11, 288), (3, 12, 456)]
  book(edit workspace, "B")
  expect booked_steps(workspace) == [(1, 10, 120), (3, 12, 456), (2, 11, 288)]
  workspace.cancel_booking(1)
  book(edit workspace, "C")
  expect booked_steps(workspace) == [(2, 11, 288), (3, 12, 120)]
}

test "a plan that can't be followed any longer isn't booked, and the old booking stays" {
  var workspace = trio()
  book(edit workspace, "A", arrival: 500)
  (a, steps) = (job_named(workspace, "A"), [Step { server: 0, start: 120 }])
  var now = 120
  match each(0..9) {
    0 => now = 121
    1 => book(edit workspace, "B")
    2 => workspace.save_freeze(freeze(125, 126))
    3 => workspace.paint(10, Block { anchor: 125, corner: 125 }, :reduced)
    4 => workspace.set_spare(0)
    5 => workspace.save_job(Job { ..a, work: downtime(3, 2) }, replacing: a)
    6 => workspace.save_job(Job { ..a, scope: :only(11) }, replacing: a)
    7 => workspace.remove_job(a.id)
    else => {
      expect workspace.book(a, [10], steps, on_the_hour(now))
        and booked_steps(workspace) == [(1, 10, 120)]
      return
    }
  }

  before = copy workspace
  expect not workspace.book(a, [10], steps, on_the_hour(now)) and workspace == before
}

test "a plan for every server isn't booked once there's a new standby or another main server" {
  var workspace = trio_and_all()
  steps = List.filled_by(3, at => Step { server: at, start: [120, 123, 288][at] })
  var unchanged = copy workspace
  expect unchanged.book(job_named(workspace, "All"), [10, 11, 12], steps, on_the_hour(9))
  if each(true, false) {
    workspace.make_main(10)
  } else {
    workspace.add_standby("db4", "", Week.filled(:free))
  }

  expect not workspace.book(job_named(workspace, "All"), [10, 11, 12], steps, on_the_hour(9))
}

test "a standby takes just its own steps with it, and a job takes its whole booking" {
  var workspace = trio_and_all()
  for name in ["All", "B"] { book(edit workspace, name) }
  expect booked_steps(workspace) == [(4, 10, 120), (4, 11, 123), (4, 12, 288), (2, 11, 456)]
  workspace.remove_standby(11)
  expect booked_steps(workspace) == [(4, 10, 120), (4, 12, 288)]
  workspace.remove_job(4)
  expect booked_steps(workspace).is_empty()
}

test "a job that was moved to a standby takes its booking along when that's removed" {
  var workspace = trio()
  book(edit workspace, "A")
  a = job_named(workspace, "A")
  workspace.save_job(Job { ..a, scope: :only(11) }, replacing: a)
  expect booked_steps(workspace) == [(1, 10, 120)]
  workspace.remove_standby(11)
  expect booked_steps(workspace).is_empty()
}

test "a plan that runs past the year 9999 can be booked" {
  var workspace = trio()
  workspace.save_freeze(freeze(0, 87_649_415))
  book(edit workspace, "A")
  expect workspace.cluster.booked[0].start > 87_649_415
}

fn put_off(edit workspace: Workspace, name: Str, now: Int = 9) -> PutOff {
  id = job_named(workspace, name).id
  seen = workspace.booking_of(id)
  workspace.put_off(id, seen, on_the_hour(now))
}

test "a booking is put off by a week, apart from the steps whose start has passed" {
  var workspace = trio_and_all()
  for name in ["All", "A"] { book(edit workspace, name) }
  (now, outcome, starts) = each(
    (120, PutOff.moved(288), [288, 291, 456]),
    (121, PutOff.moved(291), [120, 291, 456]),
    (288, PutOff.moved(456), [120, 123, 456]),
    (289, PutOff.all_started, [120, 123, 288]),
  )
  expect put_off(edit workspace, "All", now: now) == outcome
  expect booked_steps(workspace)
    == [(4, 10, starts[0]), (4, 11, starts[1]), (4, 12, starts[2]), (1, 10, 456)]
}

test "a booking isn't put off if it's no longer the one that was shown" {
  var workspace = trio()
  book(edit workspace, "A")
  seen = workspace.booking_of(1)
  match each(0..3) {
    0 => workspace.cancel_booking(1)
    1 => workspace.remove_job(1)
    else => book(edit workspace, "A", arrival: 200)
  }

  before = copy workspace
  expect workspace.put_off(1, seen, on_the_hour(9)) == :changed and workspace == before
}

test "no step moves if one would share even an hour of its server with another booking" {
  var workspace = trio_and_all()
  book(edit workspace, "All")

  // The main server's step would hold it from 456 to 459, and this would hold it for two hours.
  (start, is_refused) = each((454, false), (455, true), (458, true), (459, false))
  other = BookedStep { ..booked(12, BookedHour(start), slowdown(1, 1)), job_id: 3 }
  workspace.cluster.booked.push(other)
  before = copy workspace
  expect put_off(edit workspace, "All") == if is_refused { :taken(other) } else { :moved(288) }
  expect (workspace == before) == is_refused
  expect json.try_decode<Workspace>(json.encode(workspace)) == workspace
}

test "a step that's longer than a week isn't in its own way" {
  var workspace = trio()
  workspace.cluster.booked.push(BookedStep { ..booked(10, 120, downtime(168, 168)), job_id: 1 })
  expect put_off(edit workspace, "A") == :moved(288)
}

test "a booking can be put off as far as a file can hold, and no further" {
  var workspace = trio()
  (start, outcome) = each((90_999_831, PutOff.moved(90_999_999)), (90_999_832, PutOff.too_far))
  step = booked(10, BookedHour(start), downtime(4, 2))
  workspace.cluster.booked.push(BookedStep { ..step, job_id: 1 })
  expect put_off(edit workspace, "A") == outcome
}

test "a file keeps its bookings, unless they contradict it or each other" {
  var workspace = trio(spare: 2)
  for name in ["A", "B"] { book(edit workspace, name) }
  book(edit workspace, "C", arrival: 200)
  text = json.encode(workspace)
  expect json.try_decode<Workspace>(text) == workspace
  damages = [
    (`"job_id":1`, `"job_id":7`),
    (`"server_id":10`, `"server_id":7`),
    (`"server_id":10`, `"server_id":11`),
    (`"job_id":3,"server_id":12`, `"job_id":1,"server_id":10`),
    (`"start":120`, `"start":9223372036854775807`),
  ]
  for (sound, damaged) in damages {
    expect json.try_decode<Workspace>(text.replace(sound, damaged)) is none
  }
}

test "what was saved before there were bookings still opens" {
  earlier = json.encode(trio()).replace(`,"booked":[]`, "")
  expect not earlier.contains("booked") and json.try_decode<Workspace>(earlier) == trio()
}
