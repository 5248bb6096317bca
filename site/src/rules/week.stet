// A server's weekly pattern, which says what may be done to it in each of the week's 168 hours.
import json { Json }
import ./calendar { clock_text, end_text, weekday_text }

// Code says this. A claim that promises a number of weeks says 168 instead, so that a slip here
// can't change it too.
pub const week_hours = 168

// An hour of the week. Monday 00:00 is 0, and Sunday 23:00 is 167.
pub type Slot = Int where 0 <= it < week_hours

pub table Access | label: Str {
  free           | "Free for downtime"
  reduced        | "Reduced service only"
  untouchable    | "Untouchable"
}

// What a piece of work does to the server that it runs on.
pub table Impact | label: Str {
  downtime       | "Downtime"
  slowdown       | "Reduced service"
}

pub Access is Json
pub Impact is Json

pub table permits(access: Access, impact: Impact) -> Bool {
  :free    | _         => true
  :reduced | :slowdown => true
  _        | _         => false
}

// Nothing is done in an untouchable hour, and a server only goes down in a free one. Work that
// leaves it up can use either of the others.
claim every impact: Impact { not permits(:untouchable, impact) }
claim every access: Access { permits(access, :downtime) == (access == :free) }
claim permits(:free, :slowdown) and permits(:reduced, :slowdown)

// The least that a team has to allow for this impact.
pub table Impact.needs(self) -> Access {
  :downtime => :free
  :slowdown => :reduced
}

// A rectangle of days and hours, given by two opposite corners in either order.
pub data Block { anchor: Slot, corner: Slot }

pub fn Block.days(self) -> (Int, Int) { in_order(@anchor / 24, @corner / 24) }

pub fn Block.hours(self) -> (Int, Int) { in_order(@anchor % 24, @corner % 24) }

fn in_order(a: Int, b: Int) -> (Int, Int) { (min(a, b), max(a, b)) }

// Whether this slot's day and its time of day both lie between those of the corners.
pub spec fn is_in_block(block: Block, slot: Int) -> Bool {
  is_between(block.anchor / 24, slot / 24, block.corner / 24)
    and is_between(block.anchor % 24, slot % 24, block.corner % 24)
}

spec fn is_between(a: Int, middle: Int, b: Int) -> Bool { a <= middle <= b or b <= middle <= a }

pub fn Block.has(self, slot: Int) -> Bool {
  claim result == is_in_block(self, slot)

  (first_day, last_day) = @days()
  (first_hour, last_hour) = @hours()
  first_day <= slot / 24 <= last_day and first_hour <= slot % 24 <= last_hour
}

// As in "Mon–Fri 02:00–05:00".
pub fn Block.label(self) -> Text {
  (first_day, last_day) = @days()
  (first_hour, last_hour) = @hours()
  through = if first_day == last_day { "" } else { "–{weekday_text(last_day * 24)}" }
  "{weekday_text(first_day * 24)}{through} {clock_text(first_hour)}–{end_text(last_hour + 1)}"
}

pub data Week { hours: List<Access> } where hours.size == week_hours
pub Week is Json

pub fn Week.filled(access: Access) -> Week { Week { hours: List.filled(week_hours, access) } }

// The pattern repeats, so any hour that's counted from a Monday's midnight will do.
pub spec fn painted(week: Week, hour: Int) -> Access { week.hours[hour.floor_mod(week_hours)] }

pub fn Week.at(self, hour: Int) -> Access {
  claim result == painted(self, hour)

  @hours[hour.floor_mod(week_hours)]
}

pub fn Week.paint(edit self, block: Block, access: Access) {
  claim every slot in 0..week_hours {
    @hours[slot] == if is_in_block(block, slot) { access } else { old @hours[slot] }
  }

  for slot in 0..week_hours {
    if block.has(slot) { @hours[slot] = access }
  }
}

// What an hour becomes when a team allows this impact in it.
pub spec fn opened(access: Access, impact: Impact) -> Access {
  // It permits what was asked, and still all that it did before. Nothing else is given away.
  claim permits(result, impact)
  claim every other: Impact {
    if permits(access, other) { permits(result, other) }
  }

  claim if result == :free { access == :free or impact == :downtime }

  if impact == :downtime or access == :free { :free } else { :reduced }
}

// Makes one hour permit this impact, and takes away nothing that it already permits.
pub fn Week.open(edit self, hour: Int, impact: Impact) {
  claim every slot, was in old @hours {
    @hours[slot] == if slot == hour.floor_mod(week_hours) { opened(was, impact) } else { was }
  }

  if not permits(@at(hour), impact) { @hours[hour.floor_mod(week_hours)] = impact.needs() }
}

// Whether the pattern permits this impact for `length` hours on end.
pub fn Week.has_room(self, start: Int, length: Int, impact: Impact) -> Bool {
  claim result == every hour in start..start + length { permits(painted(self, hour), impact) }

  for hour in start..start + length {
    if not permits(@at(hour), impact) { return false }
  }

  true
}

// Whether this hour and the open ones on either side of it come to `length`, or never end.
pub fn Week.has_room_around(self, hour: Int, length: Int, impact: Impact) -> Bool {
  @open_run(hour, -1, impact) + 1 + @open_run(hour, 1, impact) >= min(length, week_hours)
}

fn Week.open_run(self, beside: Int, direction: Int, impact: Impact) -> Int {
  var length = 0
  while length < week_hours and permits(@at(beside + (length + 1) * direction), impact) {
    length += 1
  }

  length
}

// The length of the longest unbroken window, which may run on from Sunday into Monday. It's none
// if the window never closes.
pub fn Week.longest_window(self, impact: Impact) -> Int? {
  closed = try @hours.find_where(access => not permits(access, impact))
  var longest = 0, length = 0
  for hour in closed..closed + week_hours {
    length = if permits(@at(hour), impact) { length + 1 } else { 0 }
    longest = max(longest, length)
  }

  longest
}
