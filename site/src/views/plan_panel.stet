// The plan for the chosen arrival hour, as a timeline and as a table of steps.
import fields
import extra/data_table { column }
import ../rules/calendar { length_text }
import ../rules/itinerary { Leg }
import ../store { time_text }
import ../subject
import ./book_plan { BookPlan }
import ./timeline { Timeline }
import ./warnings { Warning, only_copy_warning }

pub view PlanPanel() {
  // These stay the same while she drags among arrivals that share a plan.
  live server_ids = subject.cluster.servers.map(server => server.id)
  live steps = subject.itinerary?.plan.steps else []

  trip = subject.itinerary else return

  <section id="plan" class="panel" aria-labelledby="plan-title" tabindex="-1">
    <header>
      <hgroup>
        <h2 id="plan-title">"If “{subject.name}” arrives {time_text(trip.plan.arrival)}"</h2>
        <p>
          "The soonest that it can be done is {time_text(trip.plan.done())}, {length_text(trip.plan.wait())} later."
        </p>
      </hgroup>
      <p class="key"><span class="swatch working"></span>"Work"</p>
      <p class="key"><span class="swatch undoing"></span>"Held for an undo"</p>
      <p class="key"><span class="dotted"></span>"Waiting"</p>
      if not subject.booked.is_empty() {
        <p class="key"><span class="swatch booked"></span>"Booking"</p>
      }
    </header>
    <Warning text={only_copy_warning(trip.plan.work)}/>
    <Timeline trip={trip} freezes={subject.cluster.freezes} booked={subject.booked}/>
    <Steps legs={trip.legs}/>
    if subject.job is some(job) {
      <BookPlan job={job} server_ids={@server_ids} steps={@steps}/>
    }
  </section>
}

data StepRow { id: Int, server: Text, delay: Text, starts: Text, done: Text, held: Text }
StepRow is fields.Fields

view Steps(legs: [Leg]) {
  live columns = [
    column("server", "Server", sortable: false, cell_class: "wrap"),
    column("delay", "On its turn", sortable: false, cell_class: "wrap"),
    column("starts", "Starts", sortable: false),
    column("done", "Done", sortable: false),
    column("held", "Undo time ends", sortable: false),
  ]
  live table = data_table.table(legs.map(row_of), row => "{row.id}", @columns)

  <data_table.Table table={@table} label="Steps"/>
}

fn row_of(leg: Leg) -> StepRow {
  StepRow {
    id: leg.server.id,
    server: leg.server.name,
    delay: delay_text(leg),
    starts: time_text(leg.working.from),
    done: time_text(leg.working.until),
    held: if leg.undoing.length() == 0 { "No undo time" } else { time_text(leg.undoing.until) },
  }
}

fn delay_text(leg: Leg) -> Text {
  if leg.waiting.length() == 0 { return "Starts at once" }
  delay = length_text(leg.waiting.length())
  var causes = leg.held_by.sorted_by(freeze => freeze.from).map(freeze => "“{freeze.name}”")

  // Several steps of one booking may have been in the way.
  steps = leg.gave_way_to.sorted_by(step => step.start)
  for at, step in steps {
    if steps[..at].any(earlier => earlier.job_id == step.job_id) { continue }
    causes.push("the booking of “{store.job_name(step)}”")
  }

  if causes.is_empty() { return "Waits {delay} for a window" }
  "Waits {delay}, held up by {causes.join(", ")}"
}
