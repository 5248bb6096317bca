import ./cluster { Spare }
import ./samples { booked, cluster_of, downtime, slowdown, week_with }

// Where the booked steps start that each row names. The three servers' ids are 10 to 12, and each
// is free for the first six hours of the week.
fn named(steps: List<BookedStep>, spare: Spare) -> List<List<Int>> {
  cluster = Cluster {
    ..cluster_of(List.filled(3, week_with([(0, 6)])), spare: spare),
    booked: steps,
  }

  planner = Planner.of(cluster, downtime(2, 1)) else panic("it fits")
  Itinerary.of(planner, 0).legs.map(leg => leg.gave_way_to.map(step => Int(step.start)))
}

test "a row names a booking that held its own server" {
  expect named([booked(12, 4, slowdown(1, 0))], 2) == [[], [], [4]]
}

test "a row names each booking that was down when no copy was left, and not while one was" {
  expect named([booked(99, 0, downtime(3, 0))], 2) == [[], [0], []]
  expect named([booked(98, 0, downtime(3, 0)), booked(99, 1, downtime(1, 0))], 2)
    == [[0, 1], [0], []]
}

test "a row doesn't name a booking that took no window from it" {
  expect named([booked(12, 6, downtime(162, 0))], 1) == [[], [], []]
  expect named([booked(99, 168, slowdown(6, 0)), booked(12, 168, slowdown(1, 0))], 1)[2] == [168]
}
