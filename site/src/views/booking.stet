// A booking as the list of jobs shows it, with the buttons that put it off and cancel it.
import widgets/toasts
import ../outlook
import ../presses
import ../rules/schedule { Booking }
import ../rules/workspace { Job }
import ../store { time_text }
import ./clashes { Clashes }
import ./steady

// `fits` says whether the job has a plan to show.
pub view BookingCell(booking: Booking, fits: Bool, on.plan_again) {
  job = booking.job

  <div class="booking">
    <p>
      if booking.is_past {
        <span class="badge">"Past"</span>
      } else {
        <span class="badge success">"Booked"</span>
      }
      " "
      <span class="start">{time_text(booking.start)}</span>
    </p>
    if outlook.distant.steps.any(step => step.job_id == job.id) {
      <small class="muted distant">"It runs past the year of arrivals that are tried."</small>
    }
    <Clashes booking={booking}/>
    <p class="row">
      if fits {
        <button class="link" aria-label="Plan again: {job.name}" on.click={on.plan_again()}>
          "Plan again"
        </button>
      }
      if not store.current.steps_to_put_off(job.id, store.present).is_empty() {
        <PutOffButton job={job}/>
      } else {
        <span class="no-put-off"></span>
      }
      <button
        class="link"
        aria-label="Cancel the booking of {job.name}"
        on.click={if presses.is_meant(event) { cancel_booking(job) }}
      >
        "Cancel the booking"
      </button>
    </p>
  </div>
}

view PutOffButton(job: Job) {
  fn press(click: PointerEvent) {
    if click.click_count > 0 { steady.hold_in_place("#put-off-{job.id}") }
    put_off(job)
  }

  <button
    id="put-off-{job.id}"
    class="link"
    aria-label="Put off a week: {job.name}"
    on.click={if presses.is_meant_each_time(event, "put off {job.id}") { press(event) }}
  >
    "Put off a week"
  </button>
}

fn put_off(job: Job) {
  (name, seen) = (copy job.name, store.current.steps_booked_for(job.id))
  reason: Text = match store.put_off(job.id, seen) {
    :moved(start) => {
      toasts.show("Put off “{name}” to {time_text(start)}. Undo brings it back.")
      return
    }
    :changed => "another tab has changed or canceled that booking"
    :all_started => "every step's start has passed"
    :too_far => "a week later is too far off to be saved"
    :taken(other) => {
      server = store.server_name(other.server_id)
      "“{store.job_name(other)}” is booked on {server} for {time_text(other.start)}"
    }
  }

  toasts.show("Nothing was moved, since {reason}.", kind: :error)
}

fn cancel_booking(job: Job) {
  // She didn't ask to cancel a booking that another tab has only just made.
  (id, name, seen) = (job.id, copy job.name, store.current.steps_booked_for(job.id))
  store.change(it => if it.steps_booked_for(id) == seen { it.cancel_booking(id) })
  if store.current.steps_booked_for(id).is_empty() {
    toasts.show("Canceled the booking of “{name}”. Undo brings it back.")
  } else {
    toasts.show("Nothing was canceled, since another tab has changed that booking.", kind: :error)
  }
}
