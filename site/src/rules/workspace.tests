// The tests of the edits are beside them in workspace/, and can use these helpers.
import ./samples { book, cluster_of, downtime, freeze, trio, workspace_of }

// The servers' ids are 10, 11 and 12, and the last is the main one.
fn sample() -> Workspace {
  freezes = [freeze(0, 5, scope: :only(10)), freeze(1, 5), freeze(2, 5, scope: :only(11))]
  cluster = cluster_of(List.filled(3, Week.filled(:untouchable)), spare: 2, freezes: freezes)
  Workspace {
    cluster,
    patch: downtime(2, 1),
    target: 72,
    jobs: [job(1, :only(10)), job(2, :everywhere)],
  }
}

fn job(id: Int, scope: Scope) -> Job { Job { id, name: "Job", scope, work: downtime(1, 0) } }

// Each booked step's job, server and start.
fn booked_steps(workspace: Workspace) -> List<(Int, Int, Int)> {
  workspace.cluster.booked.map(step => (step.job_id, step.server_id, Int(step.start)))
}

test "a file that's damaged or contradicts itself isn't read" {
  text = json.encode(sample())
  expect json.try_decode<Workspace>(text) == sample()
  damages = [
    (`"id":11`, `"id":12`),
    (`"only":10`, `"only":7`),
    (`"until":5`, `"until":1`),
    (`["untouchable",`, "["),
  ]
  for (sound, damaged) in damages {
    expect json.try_decode<Workspace>(text.replace(sound, damaged)) is none
  }
}

test "a server, a job and a freeze can be added, whatever ids are in use" (a: Int, b: Int) {
  if a == b { return }
  week = Week.filled(:free)
  servers = [a, b].map(id => Server { id, name: "db", team: "", week })
  freezes = [a, b].map(id => Freeze { ..freeze(0, 5), id })
  jobs = [a, b].map(id => job(id, :everywhere))
  var workspace = workspace_of(Cluster { servers, spare: 1, freezes }, downtime(2, 1), jobs: jobs)
  workspace.add_standby("new", "", week)
  workspace.save_job(job(unsaved, :everywhere))
  workspace.save_freeze(freeze(7, 9))
  expect [workspace.cluster.servers.size, workspace.jobs.size, workspace.cluster.freezes.size]
    == [3, 3, 3]
}

test "a file keeps its bookings, unless they contradict it or each other" {
  var workspace = trio(spare: 2)
  for name in ["A", "B"] { book(edit workspace, name) }
  book(edit workspace, "C", arrival: 200)
  text = json.encode(workspace)
  expect json.try_decode<Workspace>(text) == workspace
  damages = [
    (`"job_id":1`, `"job_id":7`),
    (`"server_id":10`, `"server_id":7`),
    (`"server_id":10`, `"server_id":11`),
    (`"job_id":3,"server_id":12`, `"job_id":1,"server_id":10`),
    (`"start":120`, `"start":9223372036854775807`),
  ]
  for (sound, damaged) in damages {
    expect json.try_decode<Workspace>(text.replace(sound, damaged)) is none
  }
}

test "what was saved before there were bookings still opens" {
  earlier = json.encode(trio()).replace(`,"booked":[]`, "")
  expect not earlier.contains("booked") and json.try_decode<Workspace>(earlier) == trio()
}
