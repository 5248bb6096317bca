fn free_in(blocks: [(Slot, Slot)]) -> Week {
  var week = Week.filled(:untouchable)
  for (anchor, corner) in blocks { week.paint(Block { anchor, corner }, :free) }
  week
}

fn free_slots(week: Week) -> List<Int> {
  var slots = List<Int>()
  for slot, access in week.hours {
    if access == :free { slots.push(slot) }
  }

  slots
}

test "a block is the same rectangle whichever corner it's dragged from" {
  for corners in [(2, 27), (27, 2), (3, 26), (26, 3)] {
    expect free_slots(free_in([corners])) == [2, 3, 26, 27]
  }
}

test "a window runs on past midnight, and from Sunday into Monday" {
  expect free_in([(22, 23), (24, 26)]).longest_window(:downtime) == 5
  week = free_in([(166, 167), (0, 1), (50, 52)])
  expect week.longest_window(:downtime) == 4
  expect week.has_room(166, 4, :downtime)
  expect not week.has_room(166, 5, :downtime)
}

test "an hour of reduced service breaks a window for downtime, but not for slower running" {
  var week = free_in([(0, 5)])
  week.paint(Block { anchor: 2, corner: 2 }, :reduced)
  expect week.longest_window(:downtime) == 3
  expect week.longest_window(:slowdown) == 6
}

expect Week.filled(:untouchable).longest_window(:slowdown) == 0
expect Week.filled(:free).longest_window(:downtime) is none
