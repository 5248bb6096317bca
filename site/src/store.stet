// The workspace, which is saved in the browser, its history, and the time.
import json
import storage
import extra/undo
import ./rules/calendar { Present }
import ./rules/cluster { BookedStep, Scope }
import ./rules/example
import ./rules/plan { Step }
import ./rules/workspace { Job, PutOff, Workspace }

var moment = Clock.now()

// The time as the page shows it, which may be a minute old.
pub live present = Present.at(@moment)

pub fn time_text(hour: Int) -> Text { calendar.time_text(hour, @present) }

task keep_time {
  loop {
    await sleep(1m)
    @moment = Clock.now()
  }
}

var history = undo.History<Workspace>.new(max_steps: 200)

// Undo starts afresh when another tab saves, since going back would erase that tab's work.
// Of the browser's areas, only `:unsent` keeps the last minute's saves through a crash.
live slot = storage.slot(
  "workspace",
  example.workspace(@present),
  area: :unsent,
  on.outside_change: @history.clear(),
)

// Earlier versions of the page saved in `:local`.
task bring_earlier_save {
  if Storage.get(:unsent, "workspace") is not none { return }
  text = Storage.get(:local, "workspace") else return
  if Storage.set(:unsent, "workspace", text) { return }

  // There's no room for a copy, but the slot holds a value even if it can't save it.
  if json.try_decode<Workspace>(text) is some(earlier) { @slot.set(earlier) }
}

pub live current = @slot.value
pub live servers = @current.cluster.servers
pub live is_example = @slot.found is none
pub live is_unreadable = @slot.is_unreadable
pub live can_undo = @history.can_undo()
pub live can_redo = @history.can_redo()

pub fn job_name(step: BookedStep) -> Text {
  @current.jobs.first_where(job => job.id == step.job_id)?.name else ""
}

pub fn server_name(id: Int) -> Text { @current.cluster.server(id)?.name else "" }

pub fn scope_text(scope: Scope) -> Text {
  if scope is :only(id) { server_name(id) } else { "Every server" }
}

// Makes a change as one step of the history. One that changes nothing isn't a step.
pub fn change(make_change: fn(edit Workspace)) {
  var next = latest()
  @history.change(edit next, make_change)
  @slot.set(next)
}

// Makes a change that goes by the clock at the press, since a step's start may just have passed.
// It returns that moment, for the page to catch up with.
fn change_by_the_clock(make_change: fn(edit Workspace, Present)) -> Moment {
  pressed_at = Clock.now()
  change(it => make_change(edit it, Present.at(pressed_at)))
  pressed_at
}

// Returns false if the plan no longer holds, or the job has a step under way.
pub fn book(job: Job, server_ids: [Int], steps: [Step]) -> Bool {
  var is_booked = false
  pressed_at = change_by_the_clock((it, time) => is_booked = it.book(job, server_ids, steps, time))

  // A refusal's reason, and the plan that's shown next, have to go by that time too. A booking
  // leaves the page's time alone, so that the worst wait is the one that was promised.
  if not is_booked { @moment = pressed_at }
  is_booked
}

// `seen` is the booking as it was shown.
pub fn put_off(job_id: Int, seen: [BookedStep]) -> PutOff {
  var outcome = PutOff.changed
  pressed_at = change_by_the_clock((it, time) => outcome = it.put_off(job_id, seen, time))
  @moment = pressed_at
  outcome
}

pub fn go_back() {
  var earlier = latest()
  if @history.undo(edit earlier) { @slot.set(earlier) }
}

pub fn go_forward() {
  var later = latest()
  if @history.redo(edit later) { @slot.set(later) }
}

// Another tab may have saved so recently that this one hasn't been told.
fn latest() -> Workspace {
  @slot.read_again()
  @current
}
