// Every booked step that isn't over, as a table and as text to send round.
import fields
import icons { Icon }
import extra/data_table { column }
import ../outlook
import ../rules/cluster { BookedStep }
import ../rules/schedule { upcoming }
import ../store { time_text }
import ./clashes { Clashes }
import ./clipboard

data ScheduleRow {
  job_id: Int,
  server_id: Int,
  job: Text,
  needs: Text,
  server: Text,
  starts: Text,
  done: Text,
  held: Text,
}

ScheduleRow is fields.Fields

pub view Schedule() {
  live rows = upcoming(store.current, store.present).map(row_of)
  live columns = [
    column("job", "Job", sortable: false, cell_class: "wrap"),
    column("server", "Server", sortable: false, cell_class: "wrap"),
    column("starts", "Starts", sortable: false),
    column("done", "Done", sortable: false),
    column("held", "Undo time ends", sortable: false),
  ]
  live table = data_table.table(@rows, row => "{row.job_id} {row.server_id}", @columns)

  <section id="schedule" class="panel" aria-labelledby="schedule-title">
    <header>
      <hgroup>
        <h2 id="schedule-title">"Schedule"</h2>
        <p>"Every booked step that isn't over. Nothing moves one unless you do."</p>
      </hgroup>
      <button disabled={@rows.is_empty()} on.click={copy_rows(@rows)}>
        <Icon name={icons.clipboard_copy}/>"Copy the schedule"
      </button>
    </header>
    <data_table.Table
      table={@table}
      label="Booked steps"
      empty="No booked step is still to come. Show a job's plan to book it."
    >
      view cell(row, field) {
        match field {
          "job" => <JobCell row={row}/>
          else => "{@table.cell_text(row, field)}"
        }
      }
    </data_table.Table>
    if @table.page_count > 1 { <data_table.Footer table={@table}/> }
  </section>
}

view JobCell(row: ScheduleRow) {
  <div>
    <div class="two-lines"><b>{row.job}</b>" "<small>{row.needs}</small></div>
    if outlook.booking_of(row.job_id) is some(booking) { <Clashes booking={booking}/> }
  </div>
}

fn row_of(step: BookedStep) -> ScheduleRow {
  ScheduleRow {
    job_id: step.job_id,
    server_id: step.server_id,
    job: store.job_name(step),
    needs: step.work.label(),
    server: store.server_name(step.server_id),
    starts: time_text(step.start),
    done: time_text(step.start + step.work.hours),
    held: time_text(step.until()),
  }
}

fn copy_rows(rows: [ScheduleRow]) {
  clipboard.copy_text(rows.map(line_of).join("\n"), "the schedule", "Copied the schedule.")
}

fn line_of(row: ScheduleRow) -> Text {
  line = "{row.starts} to {row.held} UTC, {row.server}: {row.job} ({row.needs})"
  if outlook.clashing.any(booking => booking.job.id == row.job_id) {
    "{line} CLASHES"
  } else {
    line
  }
}
