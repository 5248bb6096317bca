// The warnings that go with a figure or a plan, wherever that's shown.
import ../outlook
import ../rules/cluster { Work }
import ../rules/forecast { Distant }
import ../store
import ../subject

pub view Warning(text: Text?) {
  if text is some(sentence) { <p class="alert warning">{sentence}</p> }
}

// This goes with the patch's worst wait.
pub fn patch_distant_warning() -> Text? { distant_warning(outlook.distant, "patch") }

pub fn chart_distant_warning() -> Text? {
  distant_warning(subject.distant, if subject.job is none { "patch" } else { "run of this job" })
}

// Each list is in order, and this names whichever of their first ones starts first.
pub fn distant_warning(distant: Distant, work: Str) -> Text? {
  (freezes, steps) = (distant.freezes, distant.steps)
  name = if steps.first() is some(step) and freezes.all(freeze => step.start < freeze.from) {
    "The booking of “{store.job_name(step)}”"
  } else {
    "“{(try freezes.first()).name}”"
  }

  "{name} ends over a year from now, so a later {work} may wait longer."
}

// This counts all the servers, since a job for just one of them leaves the others up.
pub fn only_copy_warning(work: Work) -> Text? {
  if store.servers.size > 1 or work.impact != :downtime { return none }
  "This takes down the only copy, so the database is offline."
}

pub fn clash_warning() -> Text? {
  if outlook.clashing.is_empty() { return none }
  "{outlook.clashing.size.with_noun("booking clashes", "bookings clash")}. See the schedule."
}
