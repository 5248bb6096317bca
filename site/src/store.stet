// The workspace, which is saved in the browser, its history, and the time.
import json
import storage
import extra/undo
import ./rules/calendar { Present }
import ./rules/cluster { BookedStep }
import ./rules/example
import ./rules/plan { Step }
import ./rules/workspace { Job, PutOff, Workspace }

var moment = Clock.now()

pub live present = Present.at(@moment)

// The next whole hour, which is the soonest that anything can start.
pub live now = @present.now

// The hour that's under way, which tells what day it is and which freezes are in force.
pub live this_hour = @present.this_hour

pub fn time_text(hour: Int) -> Text { calendar.time_text(hour, @this_hour) }

task keep_time {
  loop {
    await sleep(1m)
    @moment = Clock.now()
  }
}

var history = undo.History<Workspace>.new(max_steps: 200)

// Undo starts afresh when another tab saves, since going back would erase that tab's work.
// Of the browser's areas, only `:unsent` keeps the last minute's saves through a crash.
live slot = storage.slot(
  "workspace",
  example.workspace(@now),
  area: :unsent,
  on.outside_change: @history.clear(),
)

// Earlier versions of the page saved in `:local`.
task bring_earlier_save {
  if Storage.get(:unsent, "workspace") is not none { return }
  text = Storage.get(:local, "workspace") else return
  if Storage.set(:unsent, "workspace", text) { return }

  // There's no room for a copy, but the slot holds a value even if it can't save it.
  if json.try_decode<Workspace>(text) is some(earlier) { @slot.set(earlier) }
}

pub live current = @slot.value
pub live servers = @current.cluster.servers
pub live is_example = @slot.found is none
pub live is_unreadable = @slot.is_unreadable
pub live can_undo = @history.can_undo()
pub live can_redo = @history.can_redo()

pub fn job_name(step: BookedStep) -> Text {
  @current.jobs.first_where(job => job.id == step.job_id)?.name else ""
}

// Makes a change as one step of the history. One that changes nothing isn't a step.
pub fn change(make_change: fn(edit Workspace)) {
  var next = latest()
  @history.change(edit next, make_change)
  @slot.set(next)
}

// Returns false if the plan no longer holds, or the job has a step under way. It reads the clock,
// since `present` may be a minute old.
pub fn book(job: Job, server_ids: [Int], steps: [Step]) -> Bool {
  pressed_at = Clock.now()
  var is_booked = false
  change(it => is_booked = it.book(job, server_ids, steps, Present.at(pressed_at)))

  // The reason that's given, and the plan that's shown next, have to go by that time too.
  if not is_booked { @moment = pressed_at }
  is_booked
}

// `seen` is the booking as it was shown. This reads the clock too, since a start may just have
// passed.
pub fn put_off(job_id: Int, seen: [BookedStep]) -> PutOff {
  @moment = Clock.now()
  var outcome = PutOff.changed
  change(it => outcome = it.put_off(job_id, seen, @now))
  outcome
}

pub fn go_back() {
  var earlier = latest()
  if @history.undo(edit earlier) { @slot.set(earlier) }
}

pub fn go_forward() {
  var later = latest()
  if @history.redo(edit later) { @slot.set(later) }
}

// Another tab may have saved so recently that this one hasn't been told.
fn latest() -> Workspace {
  @slot.read_again()
  @current
}
