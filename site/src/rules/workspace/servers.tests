import ../samples { book, job_named, trio, trio_and_all }

fn server_ids(workspace: Workspace) -> List<Int> {
  workspace.cluster.servers.map(server => server.id)
}

test "a standby takes its own jobs and freezes with it, and one spare copy" {
  var workspace = sample()
  workspace.remove_standby(10)
  expect server_ids(workspace) == [11, 12]
  expect workspace.jobs.map(it => it.id) == [2]
  expect workspace.cluster.freezes.map(it => it.from) == [1, 2]
  expect workspace.cluster.spare == 1
}

test "the main server can't be removed until another has taken its place" {
  var workspace = sample()
  workspace.remove_standby(12)
  expect workspace == sample()
  workspace.make_main(10)
  workspace.remove_standby(12)
  expect server_ids(workspace) == [11, 10]
}

test "standbys are added before the main server, up to six servers in all" {
  var workspace = sample()
  for _ in 0..5 { workspace.add_standby("new", "", Week.filled(:free)) }
  expect server_ids(workspace) == [10, 11, 13, 14, 15, 12]
}

test "a standby takes just its own steps with it, and a job takes its whole booking" {
  var workspace = trio_and_all()
  for name in ["All", "B"] { book(edit workspace, name) }
  expect booked_steps(workspace) == [(4, 10, 120), (4, 11, 123), (4, 12, 288), (2, 11, 456)]
  workspace.remove_standby(11)
  expect booked_steps(workspace) == [(4, 10, 120), (4, 12, 288)]
  workspace.remove_job(4)
  expect booked_steps(workspace).is_empty()
}

test "a job that was moved to a standby takes its booking along when that's removed" {
  var workspace = trio()
  book(edit workspace, "A")
  a = job_named(workspace, "A")
  workspace.save_job(Job { ..a, scope: :only(11) }, replacing: a)
  expect booked_steps(workspace) == [(1, 10, 120)]
  workspace.remove_standby(11)
  expect booked_steps(workspace).is_empty()
}
