import ./samples { cluster_of, downtime, freeze, workspace_of }

// The servers' ids are 10, 11 and 12, and the last is the main one.
fn sample() -> Workspace {
  freezes = [freeze(0, 5, scope: :only(10)), freeze(1, 5), freeze(2, 5, scope: :only(11))]
  cluster = cluster_of(List.filled(3, Week.filled(:untouchable)), spare: 2, freezes: freezes)
  Workspace {
    cluster,
    patch: downtime(2, 1),
    target: 72,
    jobs: [job(1, :only(10)), job(2, :everywhere)],
  }
}

fn job(id: Int, scope: Scope) -> Job { Job { id, name: "Job", scope, work: downtime(1, 0) } }

fn server_ids(workspace: Workspace) -> List<Int> {
  workspace.cluster.servers.map(server => server.id)
}

test "a standby takes its own jobs and freezes with it, and one spare copy" {
  var workspace = sample()
  workspace.remove_standby(10)
  expect server_ids(workspace) == [11, 12]
  expect workspace.jobs.map(it => it.id) == [2]
  expect workspace.cluster.freezes.map(it => it.from) == [1, 2]
  expect workspace.cluster.spare == 1
}

test "the main server can't be removed until another has taken its place" {
  var workspace = sample()
  workspace.remove_standby(12)
  expect workspace == sample()
  workspace.make_main(10)
  workspace.remove_standby(12)
  expect server_ids(workspace) == [11, 10]
}

test "standbys are added before the main server, up to six servers in all" {
  var workspace = sample()
  for _ in 0..5 { workspace.add_standby("new", "", Week.filled(:free)) }
  expect server_ids(workspace) == [10, 11, 13, 14, 15, 12]
}

test "a job is replaced or added, unless its server has gone" {
  var workspace = sample()
  workspace.save_job(job(1, :only(11)), replacing: job(1, :only(10)))
  for added in [job(0, :only(12)), job(0, :only(99))] { workspace.save_job(added) }
  expect workspace.jobs == [job(1, :only(11)), job(2, :everywhere), job(3, :only(12))]
}

test "a file that's damaged or contradicts itself isn't read" {
  text = json.encode(sample())
  expect json.try_decode<Workspace>(text) == sample()
  damages = [
    (`"id":11`, `"id":12`),
    (`"only":10`, `"only":7`),
    (`"until":5`, `"until":1`),
    (`["untouchable",`, "["),
  ]
  for (sound, damaged) in damages {
    expect json.try_decode<Workspace>(text.replace(sound, damaged)) is none
  }
}

test "a new freeze doesn't replace one from a file that has the id of an unsaved one" {
  var workspace = sample()
  workspace.cluster.freezes[0].id = unsaved
  workspace.save_freeze(Freeze { ..freeze(7, 9), id: unsaved })
  expect workspace.cluster.freezes.map(it => it.from) == [0, 1, 2, 7]
}

test "a job can be added to a file that has the largest id there is" {
  var workspace = sample()
  workspace.jobs[1].id = Int.max_value()
  workspace.save_job(job(unsaved, :everywhere))
  expect workspace.jobs.map(it => it.id) == [1, Int.max_value(), 2]
}

test "a server, a job and a freeze can be added, whatever ids are in use" (a: Int, b: Int) {
  if a == b { return }
  week = Week.filled(:free)
  servers = [a, b].map(id => Server { id, name: "db", team: "", week })
  freezes = [a, b].map(id => Freeze { ..freeze(0, 5), id })
  jobs = [a, b].map(id => job(id, :everywhere))
  var workspace = workspace_of(Cluster { servers, spare: 1, freezes }, downtime(2, 1), jobs: jobs)
  workspace.add_standby("new", "", week)
  workspace.save_job(job(unsaved, :everywhere))
  workspace.save_freeze(freeze(7, 9))
  expect [workspace.cluster.servers.size, workspace.jobs.size, workspace.cluster.freezes.size]
    == [3, 3, 3]
}
