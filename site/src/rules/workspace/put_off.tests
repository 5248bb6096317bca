import ../samples { book, booked, downtime, job_named, on_the_hour, slowdown, trio, trio_and_all }

fn put_off(edit workspace: Workspace, name: Str, now: Int = 9) -> PutOff {
  id = job_named(workspace, name).id
  seen = workspace.steps_booked_for(id)
  workspace.put_off(id, seen, on_the_hour(now))
}

test "a booking is put off by a week, apart from the steps whose start has passed" {
  var workspace = trio_and_all()
  for name in ["All", "A"] { book(edit workspace, name) }
  (now, outcome, starts) = each(
    (120, PutOff.moved(288), [288, 291, 456]),
    (121, PutOff.moved(291), [120, 291, 456]),
    (288, PutOff.moved(456), [120, 123, 456]),
    (289, PutOff.all_started, [120, 123, 288]),
  )
  expect put_off(edit workspace, "All", now: now) == outcome
  expect booked_steps(workspace)
    == [(4, 10, starts[0]), (4, 11, starts[1]), (4, 12, starts[2]), (1, 10, 456)]
}

test "a booking isn't put off if it's no longer the one that was shown" {
  var workspace = trio()
  book(edit workspace, "A")
  seen = workspace.steps_booked_for(1)
  match each(0..3) {
    0 => workspace.cancel_booking(1)
    1 => workspace.remove_job(1)
    else => book(edit workspace, "A", arrival: 200)
  }

  before = copy workspace
  expect workspace.put_off(1, seen, on_the_hour(9)) == :changed and workspace == before
}

test "no step moves if one would share even an hour of its server with another booking" {
  var workspace = trio_and_all()
  book(edit workspace, "All")

  // The main server's step would hold it from 456 to 459, and this would hold it for two hours.
  (start, is_refused) = each((454, false), (455, true), (458, true), (459, false))
  other = BookedStep { ..booked(12, BookedHour(start), slowdown(1, 1)), job_id: 3 }
  workspace.cluster.booked.push(other)
  before = copy workspace
  expect put_off(edit workspace, "All") == if is_refused { :taken(other) } else { :moved(288) }
  expect (workspace == before) == is_refused
  expect json.try_decode<Workspace>(json.encode(workspace)) == workspace
}

test "a step that's longer than a week isn't in its own way" {
  var workspace = trio()
  workspace.cluster.booked.push(BookedStep { ..booked(10, 120, downtime(168, 168)), job_id: 1 })
  expect put_off(edit workspace, "A") == :moved(288)
}

test "a booking can be put off as far as a file can hold, and no further" {
  var workspace = trio()
  (start, outcome) = each((90_999_831, PutOff.moved(90_999_999)), (90_999_832, PutOff.too_far))
  step = booked(10, BookedHour(start), downtime(4, 2))
  workspace.cluster.booked.push(BookedStep { ..step, job_id: 1 })
  expect put_off(edit workspace, "A") == outcome
}
