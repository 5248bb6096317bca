// The warnings that go with a figure or a plan, wherever that's shown.
import ../outlook
import ../rules/cluster { Freeze, Work }
import ../store
import ../subject

pub view Warning(text: Text?) {
  if text is some(sentence) { <p class="alert warning">{sentence}</p> }
}

// This goes with the patch's worst wait.
pub fn patch_freeze_warning() -> Text? { freeze_warning(outlook.distant_freezes, "patch") }

pub fn chart_freeze_warning() -> Text? {
  freeze_warning(
    subject.distant_freezes,
    if subject.job is none { "patch" } else { "run of this job" },
  )
}

fn freeze_warning(distant: [Freeze], work: Str) -> Text? {
  first = try distant.first()
  "“{first.name}” ends over a year from now, so a later {work} may wait longer."
}

// This counts all the servers, since a job for just one of them leaves the others up.
pub fn only_copy_warning(work: Work) -> Text? {
  if store.servers.size > 1 or work.impact != :downtime { return none }
  "This takes down the only copy, so the database is offline."
}

pub fn clash_warning() -> Text? {
  if outlook.clashing.is_empty() { return none }
  "{outlook.clashing.size.with_noun("booking clashes", "bookings clash")}. See the schedule."
}
