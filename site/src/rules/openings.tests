import ./cluster { Freeze }
import ./samples { cluster_of, downtime, freeze, week_with }

fn next_start(windows: [(Int, Int)], from: Int, freezes: List<Freeze> = []) -> Int? {
  openings = try Openings.of(cluster_of([week_with(windows)], freezes: freezes), downtime(2, 1))
  openings.next_start(0, from)
}

test "a window that holds the work but not its undo time is passed over" {
  expect next_start([(2, 2), (10, 3)], 0) == 10
  expect next_start([(2, 2), (5, 2)], 0) is none
}

test "a step that's an hour late for its window waits a week" {
  expect next_start([(10, 4)], 11) == 11
  expect next_start([(10, 4)], 12) == 178
}

test "a window can run from Sunday into Monday" { expect next_start([(167, 3)], 0) == 167 }

test "a freeze that only touches the undo time still moves the step" {
  expect next_start([(10, 3)], 0, freezes: [freeze(12, 13)]) == 178
  expect next_start([(10, 3)], 0, freezes: [freeze(13, 20), freeze(0, 10)]) == 10
}

test "a step can start in the part of a window that's left after a freeze" {
  expect next_start([(10, 6)], 0, freezes: [freeze(0, 13)]) == 13
}

test "freezes may overlap, come in any order, and last for centuries" {
  weeks = 168 * 20_000
  freezes = [freeze(170, weeks), freeze(0, 11), freeze(5, 200)]
  expect next_start([(10, 3)], 0, freezes: freezes) == weeks + 10
}
