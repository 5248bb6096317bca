// The list of long jobs, and whether each of them fits or is booked.
import fields
import icons { Icon }
import extra/data_table { actions_column, column }
import widgets/toasts
import ../outlook
import ../rules/plan { Planner }
import ../rules/workspace { Job }
import ../store { time_text }
import ../subject
import ./booking { BookingCell }
import ./forms { RowButtons }
import ./work_forms { JobForm, new_job }

// `start` is none if the job never fits.
data JobRow { id: Int, name: Text, needs: Text, start: Text? }
JobRow is fields.Fields

pub view Jobs() {
  var editing: Job? = none

  live columns = [
    column("name", "Job", sortable: false, cell_class: "wrap"),
    column(
      "start",
      if outlook.bookings.is_empty() { "Could start" } else { "Start" },
      sortable: false,
    ),
    actions_column("Actions", width: 84),
  ]
  live table =
    data_table.table(store.current.jobs.map(job => row_of(job)), row => "{row.id}", @columns)

  <section id="jobs" class="panel" aria-labelledby="jobs-title" tabindex="-1">
    <header>
      <hgroup>
        <h2 id="jobs-title">"Long jobs"</h2>
        <p>"Each is tried by itself, against the same windows, freezes and bookings."</p>
      </hgroup>
      <button on.click={@editing = new_job()}><Icon name={icons.plus}/>"Add a job"</button>
    </header>
    <data_table.Table
      table={@table}
      label="Jobs"
      empty="There are no jobs yet. Add one to see if it fits."
    >
      view cell(row, field) {
        match field {
          "name" => <div class="two-lines"><b>{row.name}</b>" "<small>{row.needs}</small></div>
          "start" => <Start row={row}/>
          else => <RowButtons
            name={row.name}
            on.change={@editing = store.current.jobs.first_where(job => job.id == row.id)}
            on.remove={remove(row)}
          />
        }
      }
    </data_table.Table>
    if @table.page_count > 1 { <data_table.Footer table={@table}/> }
    if @editing is some(job) {
      <JobForm key={job.id} job={job} on.close={@editing = none}/>
    }
  </section>
}

view Start(row: JobRow) {
  if outlook.booking_of(row.id) is some(booking) {
    <BookingCell booking={booking} fits={row.start is not none} on.plan_again={show_plan(row.id)}/>
  } else if row.start is some(start) {
    // The heading only says this while it's true of every job.
    if not outlook.bookings.is_empty() { <span class="muted">"Could start "</span> }
    <button
      class="link start"
      aria-label="{start}, show the plan for {row.name}"
      on.click={show_plan(row.id)}
    >
      {start}
    </button>
  } else {
    <span class="badge danger start">"Never fits"</span>
  }
}

fn show_plan(id: Int) {
  subject.show_job(id)
  subject.show_arrival(store.present.now)

  // The keys go on from there, to the button that books it.
  Window.focus("plan")
  Window.scroll_into_view("plan")
}

fn remove(row: JobRow) {
  // The next job to be added may get this one's id.
  if subject.job?.id == row.id { subject.show_job(none) }
  also = if outlook.booking_of(row.id) is none { "" } else { ", with its booking" }
  toasts.show("Removed “{row.name}”{also}. Undo brings it back.")
  store.change(it => it.remove_job(row.id))
}

fn row_of(job: Job) -> JobRow {
  start = Planner.of(store.current.cluster_for_planning(job, store.present), job.work)
    ?.plan(store.present.now).steps[0].start
  JobRow {
    id: job.id,
    name: job.name,
    needs: "{store.scope_text(job.scope)} · {job.work.label()}",
    start: start.map(time_text),
  }
}
