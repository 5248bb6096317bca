import ./cluster { Spare }
import ./samples { cluster_of, downtime, freeze, week_with }
import ./week { Week }

// Each step's server and start.
fn steps_of(cluster: Cluster, work: Work, arrival: Int = 0) -> List<(Int, Int)>? {
  planner = try Planner.of(cluster, work)
  planner.plan(arrival).steps.map(step => (Int(step.server), step.start))
}

fn always_free(spare: Spare) -> Cluster {
  cluster_of(List.filled(4, Week.filled(:free)), spare: spare)
}

test "standbys go down as many at a time as can be spared, and the main server goes alone" {
  expect steps_of(always_free(1), downtime(2, 1)) == [(0, 0), (1, 3), (2, 6), (3, 9)]
  expect steps_of(always_free(2), downtime(2, 1)) == [(0, 0), (1, 0), (2, 3), (3, 6)]
  expect steps_of(always_free(5), downtime(2, 1)) == [(0, 0), (1, 0), (2, 0), (3, 3)]
}

test "with no copy to spare, only work that leaves the servers up can be done" {
  expect steps_of(always_free(0), downtime(2, 1)) is none
  slowdown = Work { impact: :slowdown, hours: 2, undo: 1 }
  expect steps_of(always_free(0), slowdown) == [(0, 0), (1, 0), (2, 0), (3, 3)]
}

test "the main server's window goes unused while a standby is held for its undo" {
  cluster = cluster_of([week_with([(0, 3)]), week_with([(2, 3)])])
  expect steps_of(cluster, downtime(2, 1)) == [(0, 0), (1, 170)]
}

test "a freeze on one standby holds up the main server too" {
  week = week_with([(0, 6)])
  cluster = cluster_of([week, week], freezes: [freeze(0, 6, scope: :only(10))])
  expect steps_of(cluster, downtime(2, 1)) == [(0, 168), (1, 171)]
}

test "the wait runs until the main server's work is done, and leaves out its undo time" {
  planner = Planner.of(cluster_of([week_with([(10, 5)])]), downtime(2, 3)) else panic("it fits")
  expect planner.plan(4).wait() == 8
  expect planner.plan(4).span() == Span { from: 4, until: 15 }
}
