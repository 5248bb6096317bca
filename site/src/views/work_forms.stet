// The forms for the patch and for a long job.
import unicode
import ../rules/cluster { UndoHours, Work, WorkHours }
import ../rules/week { Impact }
import ../rules/workspace { Job, TargetHours, unsaved }
import ../store
import ./forms { FormDialog, Mistake, ServerField, check_seen, scope_for }

// Work as it's being typed, when a number may be blank or out of range.
data WorkEntry { impact: Impact, hours: Int?, undo: Int? }

fn WorkEntry.of(work: Work) -> WorkEntry {
  WorkEntry { impact: work.impact, hours: work.hours, undo: work.undo }
}

fn WorkEntry.work(self) -> Work {
  hours = WorkHours.of(@hours else -1)
    else fail Mistake { message: "The work has to take from 1 to 168 whole hours." }
  undo = UndoHours.of(@undo else -1)
    else fail Mistake { message: "The undo has to take from 0 to 168 whole hours." }
  Work { impact: @impact, hours, undo }
}

view WorkFields(edit entry: WorkEntry) {
  <label>
    "What it needs"
    <select value={edit @entry.impact}>
      for impact in Impact.all { <option value={impact.name}>{impact.label}</option> }
    </select>
  </label>
  <div class="pair">
    <label>"Hours of work" <input inputmode="numeric" value={edit @entry.hours}/></label>
    <label>"Hours to undo it" <input inputmode="numeric" value={edit @entry.undo}/></label>
  </div>
}

fn patch_text() -> Text {
  "the patch to {store.current.patch.label()}, with a target of {store.current.target} h"
}

pub view PatchForm(on.close) {
  var entry = WorkEntry.of(store.current.patch)
  var target: Int? = store.current.target
  var seen = patch_text()
  var problem: Text? = none

  fn save() {
    patch = @entry.work()
    hours = TargetHours.of(@target else -1)
      else fail Mistake { message: "The target has to be from 1 to 8,760 whole hours." }
    check_seen(edit @seen, patch_text())
    store.change(it => it.set_patch(patch, hours))
    on.close()
  }

  <FormDialog
    title="The urgent patch"
    problem={@problem}
    on.save={save() catch mistake { @problem = mistake.message }}
    on.close={on.close()}
  >
    <WorkFields entry={edit @entry}/>
    <label>
      "Target in hours"
      <input inputmode="numeric" aria-label="Target in hours" value={edit @target}/>
      <small>"How soon it ought to be on every server. A week is 168 hours."</small>
    </label>
  </FormDialog>
}

pub fn new_job() -> Job {
  Job {
    id: unsaved,
    name: "",
    scope: :everywhere,
    work: Work { impact: :downtime, hours: 4, undo: 1 },
  }
}

pub view JobForm(job: Job, on.close) {
  var name = job.name
  var server_id = job.scope.server_id()
  var seen_servers = store.servers
  var entry = WorkEntry.of(job.work)
  var problem: Text? = none

  fn save() {
    if unicode.trim(@name).is_empty() { fail Mistake { message: "Give the job a name." } }
    work = @entry.work()
    scope = scope_for(@server_id, edit @seen_servers)
    saved = Job { id: job.id, name: unicode.trim(@name), scope, work }
    store.change(it => it.save_job(saved, replacing: job))
    on.close()
  }

  <FormDialog
    title={if job.id == unsaved { "New job" } else { "Change the job" }}
    problem={@problem}
    on.save={save() catch mistake { @problem = mistake.message }}
    on.close={on.close()}
  >
    <label>"Name" <input value={edit @name} placeholder="Rebuild the indexes" autofocus/></label>
    <ServerField server_id={edit @server_id} everywhere="Every server, standbys first"/>
    <WorkFields entry={edit @entry}/>
  </FormDialog>
}
