// The flag on a booking that clashes, with its reasons.
import ../rules/schedule { Booking, Clash }
import ../store { time_text }

pub view Clashes(booking: Booking) {
  if booking.clashes.is_empty() { return }

  <p class="clashes">
    <span class="badge danger">"Clashes"</span>" "
    <small>{booking.clashes.map(reason).join(" ")}</small>
  </p>
}

fn reason(clash: Clash) -> Text {
  match clash {
    :frozen(server, freeze) => "It meets the freeze “{freeze}” on {server}."
    :no_window(server) => "Its window on {server} no longer holds it."
    :too_many_down(hour) => "More copies are booked down than can be spared at {time_text(hour)}."
    :other_work => "The job's kind or hours differ from those booked."
    :other_servers => "The job's servers differ from those booked."
    :other_main => "The main server differs from the one booked."
  }
}
