import ../samples { book, downtime, freeze, job_named, on_the_hour, trio, trio_and_all }

test "each job is booked around the others, and booking it again replaces its own" {
  var workspace = trio()
  for name in ["A", "B", "C"] { book(edit workspace, name) }
  expect booked_steps(workspace) == [(1, 10, 120), (2, 11, 288), (3, 12, 456)]
  book(edit workspace, "B")
  expect booked_steps(workspace) == [(1, 10, 120), (3, 12, 456), (2, 11, 288)]
  workspace.cancel_booking(1)
  book(edit workspace, "C")
  expect booked_steps(workspace) == [(2, 11, 288), (3, 12, 120)]
}

test "a plan that can't be followed any longer isn't booked, and the old booking stays" {
  var workspace = trio()
  book(edit workspace, "A", arrival: 500)
  (a, steps) = (job_named(workspace, "A"), [Step { server: 0, start: 120 }])
  var now = 120
  match each(0..9) {
    0 => now = 121
    1 => book(edit workspace, "B")
    2 => workspace.save_freeze(freeze(125, 126))
    3 => workspace.paint(10, Block { anchor: 125, corner: 125 }, :reduced)
    4 => workspace.set_spare(0)
    5 => workspace.save_job(Job { ..a, work: downtime(3, 2) }, replacing: a)
    6 => workspace.save_job(Job { ..a, scope: :only(11) }, replacing: a)
    7 => workspace.remove_job(a.id)
    else => {
      expect workspace.book(a, [10], steps, on_the_hour(now))
        and booked_steps(workspace) == [(1, 10, 120)]
      return
    }
  }

  before = copy workspace
  expect not workspace.book(a, [10], steps, on_the_hour(now)) and workspace == before
}

test "a plan for every server isn't booked once there's a new standby or another main server" {
  var workspace = trio_and_all()
  steps = List.filled_by(3, at => Step { server: at, start: [120, 123, 288][at] })
  var unchanged = copy workspace
  expect unchanged.book(job_named(workspace, "All"), [10, 11, 12], steps, on_the_hour(9))
  if each(true, false) {
    workspace.make_main(10)
  } else {
    workspace.add_standby("db4", "", Week.filled(:free))
  }

  expect not workspace.book(job_named(workspace, "All"), [10, 11, 12], steps, on_the_hour(9))
}

test "a plan that runs past the year 9999 can be booked" {
  var workspace = trio()
  workspace.save_freeze(freeze(0, 87_649_415))
  book(edit workspace, "A")
  expect workspace.cluster.booked[0].start > 87_649_415
}
