import ./cluster { Cluster, Work }
import ./model
import ./samples {
  Drawn, cluster_of, downtime, scattered, scattered_work, week_with, with_bookings,
}

test "a standby that could start first gives way to one that has no other window" {
  cluster = cluster_of([week_with([(0, 3), (24, 3)]), week_with([(1, 3)]), week_with([(48, 3)])])
  planner = Planner.of(cluster, downtime(2, 1)) else panic("it fits")
  expect planner.plan(0).steps.map(step => (Int(step.server), step.start))
    == [(1, 1), (0, 24), (2, 48)]
}

// The model below knows nothing of orders or turns. It tries every start for every server.
fn starts_between(cluster: Cluster, work: Work, server: Size, from: Int, until: Int) -> List<Int> {
  var starts = List<Int>()
  for start in from..until {
    var is_open = true
    for hour in start..start + work.hours + work.undo {
      access = cluster.access(server, hour)
      if access == :untouchable or (access == :reduced and work.impact == :downtime) {
        is_open = false
      }
    }

    if is_open { starts.push(start) }
  }

  starts
}

fn can_place(choices: [List<Int>], taken: [Int], length: Int, limit: Int) -> Bool {
  starts = choices.first() else return true
  starts.any(start => {
    all = taken + [start]
    is_within = all.all(hour => all.count(other => other <= hour < other + length) <= limit)
    is_within and can_place(choices[1..], all, length, limit)
  })
}

fn can_start_main_at(cluster: Cluster, work: Work, arrival: Int, start: Int) -> Bool {
  length = work.hours + work.undo
  choices = List.filled_by(cluster.main(), standby => {
    starts_between(cluster, work, standby, arrival, start - length + 1)
  })

  can_place(choices, [], length, if work.impact == :downtime { cluster.spare } else { 99 })
}

type Arrival = Int where 162 <= it <= 176

test "no safe plan finishes sooner" (drawn: Drawn, arrival: Arrival) {
  (cluster, work) = (drawn.cluster(), drawn.work())
  planner = Planner.of(cluster, work) else return
  main_start = planner.plan(arrival).done() - work.hours
  expect can_start_main_at(cluster, work, arrival, main_start)
  if starts_between(cluster, work, cluster.main(), arrival, main_start).last() is some(sooner) {
    expect not can_start_main_at(cluster, work, arrival, sooner)
  }
}

test "the wait is the model's, on up to six servers with scattered windows and long freezes" (
  seed: u64,
) {
  set_time_limit(2m)
  (work, arrival) = (scattered_work(seed), Int(seed % 336))
  for server_count in 1..=6 {
    cluster = scattered(seed, server_count)
    expect Planner.of(cluster, work)?.plan(arrival).wait()
      == model.soonest_wait(cluster, work, arrival)
  }
}

test "the wait is the model's among bookings, with any number of copies to spare" (seed: u64) {
  set_time_limit(3m)
  (work, arrival) = (scattered_work(seed), Int(seed % 336))
  for server_count in 1..=6 {
    spare = 1 + Int(seed / 336 % 4)
    cluster = with_bookings(Cluster { ..scattered(seed, server_count), spare }, seed)
    expect Planner.of(cluster, work)?.plan(arrival).wait()
      == model.soonest_wait(cluster, work, arrival)
  }
}

test "the wait is the model's where servers and bookings compete for the same few hours" (
  drawn: Drawn,
  seed: u64,
  arrival: Arrival,
) {
  set_time_limit(2m)
  (cluster, work) = (with_bookings(drawn.cluster(), seed), drawn.work())
  expect Planner.of(cluster, work)?.plan(arrival).wait()
    == model.soonest_wait(cluster, work, arrival)
}
