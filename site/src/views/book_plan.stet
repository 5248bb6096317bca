// Books a job's plan, and says beforehand what that would do to the patch.
import icons { Icon }
import widgets/toasts
import ../outlook
import ../presses
import ../rules/calendar { length_text }
import ../rules/cluster { Cluster }
import ../rules/forecast { Distant, Forecast, period }
import ../rules/plan { Step }
import ../rules/workspace { Job }
import ../store { time_text }
import ./warnings { Warning, distant_warning }

pub view BookPlan(job: Job, server_ids: [Int], steps: [Step]) {
  live booked = store.current.with_booking(job, server_ids, steps, store.present)?.cluster
  live effect = @booked.map(effect_text)
  live warning = if outlook.patch_forecast is not none and @booked is some(cluster) {
    warning_text(cluster)
  } else {
    none
  }

  live replaced = outlook.booking_of(job.id)

  // The button is never disabled, since a step may have ended since the page last read the clock.
  <footer id="book">
    <button
      class="primary"
      aria-describedby="book-effect"
      on.click={if presses.is_meant(event) { book(job, server_ids, steps) }}
    >
      <Icon name={icons.calendar_check}/>"Book this plan"
    </button>
    <p id="book-effect">
      if store.current.under_way_until(job.id, store.present) is some(end) {
        "A step is under way until {time_text(end)}, so this job can't be booked again yet."
      } else {
        {@effect else ""}
        if @replaced is some(booking) {
          " It would replace this job's booking for {time_text(booking.start)}."
        }
      }
    </p>
  </footer>
  <Warning text={@warning}/>
}

fn effect_text(booked: Cluster) -> Text {
  after = Forecast.of(booked, store.current.patch, period(booked, store.present))
    else return "The patch never fits, with or without this booking."
  if after.worst() == outlook.patch_forecast?.worst() {
    return "The patch's worst wait would stay at {length_text(after.worst())}."
  }

  "The patch's worst wait would become {length_text(after.worst())}."
}

// What the worst wait would be shown with, once the plan was booked.
fn warning_text(booked: Cluster) -> Text? {
  distant_warning(Distant.of(booked, store.current.patch, period(booked, store.present)), "patch")
}

fn book(job: Job, server_ids: [Int], steps: [Step]) {
  (id, news) = (job.id, "Booked “{job.name}” for {time_text(steps[0].start)}.")
  if store.book(job, server_ids, steps) {
    toasts.show(news, kind: :success)
  } else if store.current.under_way_until(id, store.present) is some(end) {
    toasts.show(
      "Nothing was booked, since a step is under way until {time_text(end)}.",
      kind: :error,
    )
  } else {
    toasts.show(
      "Nothing was booked, since the clock or another tab has made that plan invalid.",
      kind: :error,
    )
  }
}
