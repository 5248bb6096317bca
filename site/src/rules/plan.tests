import ./cluster { BookedStep, Spare }
import ./samples { booked, cluster_of, downtime, freeze, slowdown, week_with }
import ./week { Week }

// Each step's server and start.
fn steps_of(cluster: Cluster, work: Work, arrival: Int = 0) -> List<(Int, Int)>? {
  planner = try Planner.of(cluster, work)
  planner.plan(arrival).steps.map(step => (Int(step.server), step.start))
}

fn always_free(spare: Spare) -> Cluster {
  cluster_of(List.filled(4, Week.filled(:free)), spare: spare)
}

test "standbys go down as many at a time as can be spared, and the main server goes alone" {
  expect steps_of(always_free(1), downtime(2, 1)) == [(0, 0), (1, 3), (2, 6), (3, 9)]
  expect steps_of(always_free(2), downtime(2, 1)) == [(0, 0), (1, 0), (2, 3), (3, 6)]
  expect steps_of(always_free(5), downtime(2, 1)) == [(0, 0), (1, 0), (2, 0), (3, 3)]
}

test "with no copy to spare, only work that leaves the servers up can be done" {
  expect steps_of(always_free(0), downtime(2, 1)) is none
  expect steps_of(always_free(0), slowdown(2, 1)) == [(0, 0), (1, 0), (2, 0), (3, 3)]
}

test "the main server's window goes unused while a standby is held for its undo" {
  cluster = cluster_of([week_with([(0, 3)]), week_with([(2, 3)])])
  expect steps_of(cluster, downtime(2, 1)) == [(0, 0), (1, 170)]
}

test "a freeze on one standby holds up the main server too" {
  week = week_with([(0, 6)])
  cluster = cluster_of([week, week], freezes: [freeze(0, 6, scope: :only(10))])
  expect steps_of(cluster, downtime(2, 1)) == [(0, 168), (1, 171)]
}

test "the wait runs until the main server's work is done, and leaves out its undo time" {
  planner = Planner.of(cluster_of([week_with([(10, 5)])]), downtime(2, 3)) else panic("it fits")
  expect planner.plan(4).wait() == 8
  expect planner.plan(4).span() == Span { from: 4, until: 15 }
}

// The servers' ids are 10 to 13.
fn starts_around(steps: List<BookedStep>, spare: Spare, work: Work) -> List<Int> {
  cluster = Cluster { ..always_free(spare), booked: steps }
  (steps_of(cluster, work) else panic("it fits")).map(step => step.1)
}

test "a booked step holds its server against either kind of work, until its undo time ends" {
  held = each(downtime(4, 2), slowdown(4, 2))
  work = each(downtime(2, 1), slowdown(2, 1))
  expect starts_around([booked(10, 0, held)], 5, work) == [0, 0, 6, 9]
  expect starts_around([booked(10, 2, held)], 5, work) == [0, 0, 8, 11]
  expect starts_around([booked(10, 3, held)], 5, work) == [0, 0, 0, 3]
}

test "booked downtime on the main server uses up a copy, and those left over may be used" {
  main_down = booked(13, 0, downtime(4, 2))
  expect starts_around([main_down], 1, downtime(2, 1)) == [6, 9, 12, 15]
  expect starts_around([main_down], 2, downtime(2, 1)) == [0, 3, 6, 9]
  expect starts_around([main_down], 3, downtime(2, 1)) == [0, 0, 3, 6]
}

test "reduced service takes no copy, whether it's booked or planned" {
  expect starts_around([booked(13, 0, slowdown(4, 2))], 1, downtime(2, 1)) == [0, 3, 6, 9]
  expect starts_around([booked(13, 0, downtime(4, 2))], 1, slowdown(2, 1)) == [0, 0, 0, 6]
}

test "a booking that begins in a step's undo time still takes its copy" {
  expect starts_around([booked(99, 2, downtime(1, 0))], 2, downtime(2, 1)) == [0, 3, 3, 6]
  expect starts_around([booked(99, 11, downtime(1, 0))], 1, downtime(2, 1)) == [0, 3, 6, 12]
}

test "hours in which too many are booked down only hold up a plan that would use them" {
  too_many = [booked(98, 4, downtime(2, 0)), booked(99, 4, downtime(2, 0))]
  expect starts_around(too_many, 1, downtime(2, 1)) == [0, 6, 9, 12]
}
