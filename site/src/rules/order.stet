// The order in which the standbys take their turns. Each of them is in it exactly once.
pub type Order { pub readonly standbys: List<Size> }
  claim every standby in @standbys { standby < @standbys.size }
  claim every standby in 0..@standbys.size { @standbys.has(standby) }
  claim every later in 0..@standbys.size {
    every earlier in 0..later { @standbys[earlier] != @standbys[later] }
  }

pub fn Order.new(count: Size) -> Order {
  claim result.standbys.size == count

  Order { standbys: List.filled_by(count, standby => standby) }
}

// Gives this turn to a standby, which changes places with the one that had it.
pub fn Order.give_turn(edit self, turn: Size, standby: Size) {
  require turn < @standbys.size and standby < @standbys.size
  claim @standbys.size == old @standbys.size and @standbys[turn] == standby
  claim every at, other in old @standbys {
    at == turn or other == standby or @standbys[at] == other
  }

  @standbys.swap(turn, @standbys.find(standby) else panic("every standby has a turn"))
}
