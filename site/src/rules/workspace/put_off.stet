// Putting a booking off by a week. The code says `week_hours` and the claims say 168 on purpose, so
// that a slip in the one can't change the other.
part of workspace

// Whether this step is that job's, and its start hasn't passed.
spec fn is_movable(step: BookedStep, job_id: Int, present: Present) -> Bool {
  step.job_id == job_id and step.start >= present.now
}

pub fn Workspace.steps_to_put_off(self, job_id: Int, present: Present) -> List<BookedStep> {
  claim result == @cluster.booked.filter(step => is_movable(step, job_id, present))

  @cluster.booked.filter(step => step.job_id == job_id and step.start >= present.now)
}

// Whether another job has this step's server in any of its hours a week later.
spec fn is_in_the_way(other: BookedStep, step: BookedStep) -> Bool {
  other.job_id != step.job_id
    and other.server_id == step.server_id
    and other.start < end_of(step) + 168
    and step.start + 168 < end_of(other)
}

fn first_in_the_way(booked: [BookedStep], step: BookedStep) -> BookedStep? {
  claim if result is some(other) {
    booked.has(other) and is_in_the_way(other, step)
  } else {
    every other in booked { not is_in_the_way(other, step) }
  }

  booked.first_where(other => {
    other.job_id != step.job_id
      and other.server_id == step.server_id
      and other.start < step.until() + week_hours
      and step.start + week_hours < other.until()
  })
}

// What came of putting a booking off. `start` is the new start of the earliest step that moved.
pub type PutOff = moved(start: Int) | changed | all_started | too_far | taken(by: BookedStep)

// Starts a booking's steps a week later, apart from those whose start has passed. `seen` is the
// booking as it was shown. Any clash but two steps on one server is left for the flags to show.
pub fn Workspace.put_off(edit self, job_id: Int, seen: [BookedStep], present: Present) -> PutOff {
  spec before = old @cluster.booked
  spec is_as_seen = before.filter(step => step.job_id == job_id) == seen
  spec movable = before.filter(step => is_movable(step, job_id, present))
  claim (result is :moved(_))
    == (is_as_seen and movable.size > 0 and every step in movable {
      can_be_saved(step.start + 168) and every other in before { not is_in_the_way(other, step) }
    })

  claim match result {
    :moved(start) => (any step in movable { start == step.start + 168 })
      and every step in movable { start <= step.start + 168 }
    :changed => not is_as_seen
    :all_started => movable.size == 0
    :too_far => any step in movable { not can_be_saved(step.start + 168) }
    :taken(other) => before.has(other) and any step in movable { is_in_the_way(other, step) }
  }

  claim result is :moved(_) or self == old self
  claim has_same_work(old self, self) and is_rebooked(old @cluster, @cluster)
  claim @cluster.booked.size == before.size
  claim every at, was in before {
    is_moved = result is :moved(_) and is_movable(was, job_id, present)
    @cluster.booked[at].start == was.start + if is_moved { 168 } else { 0 }
  }

  // Each step keeps its server, its weekday, its time of day and its length.
  claim every at, was in before {
    step = @cluster.booked[at]
    step == BookedStep { ..was, start: step.start } and step.start % 168 == was.start % 168
  }

  // No other booking moves or is lost.
  claim every was in before { was.job_id == job_id or @cluster.booked.has(was) }

  // A step that waited for another's undo time still does, so the main server stays last.
  claim every first, a in before {
    every second, b in before {
      if a.job_id == b.job_id and end_of(a) <= b.start {
        end_of(@cluster.booked[first]) <= @cluster.booked[second].start
      }
    }
  }

  if @steps_booked_for(job_id) != seen { return :changed }
  steps = @steps_to_put_off(job_id, present)
  earliest = steps.map(step => Int(step.start)).min() else return :all_started
  for at, step in steps {
    invariant every done in steps[..at] {
      can_be_saved(done.start + 168) and every other in before { not is_in_the_way(other, done) }
    }

    if BookedHour.of(step.start + week_hours) is none { return :too_far }
    if first_in_the_way(@cluster.booked, step) is some(other) { return :taken(other) }
  }

  after = @cluster.booked.map(step => {
    if steps.has(step) { BookedStep { ..step, start: step.start + week_hours } } else { step }
  })

  proof moves_keep_apart(@cluster.booked, after, job_id, present)
  @cluster.booked = after
  :moved(earliest + week_hours)
}

// A job has one step on each server, so only another job's could be in a step's way.
proof fn moves_keep_apart(
  before: [BookedStep],
  after: [BookedStep],
  job_id: Int,
  present: Present,
) {
  require are_apart(before) and after.size == before.size
  require every at, was in before {
    after[at] == BookedStep { ..was, start: after[at].start }
      and after[at].start == was.start + if is_movable(was, job_id, present) { 168 } else { 0 }
  }

  require every step in before {
    every other in before {
      not (is_movable(step, job_id, present) and is_in_the_way(other, step))
    }
  }

  claim every later in 0..after.size {
    every earlier in 0..later { is_apart(after[earlier], after[later]) }
  }
}
