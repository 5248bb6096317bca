// A plan drawn over each server's windows, freezes and bookings.
import ../rules/calendar { Span, clock_text, day_text, weekday_text }
import ../rules/cluster { BookedStep, Freeze }
import ../rules/itinerary { Itinerary, Leg, stretches }
import ../rules/week { week_hours }
import ../store
import ./scale { along, share, tick_step, ticks }

// Beyond this many hours, single windows would be too thin to see.
const most_detailed = 10 * week_hours

pub view Timeline(trip: Itinerary, freezes: [Freeze], booked: [BookedStep]) {
  // A little room after the last step shows the rest of its window.
  live span = Span {
    ..trip.plan.span(),
    until: trip.plan.span().until + max(1, trip.plan.wait() / 25),
  }

  live step = tick_step(@span.length(), 10)

  // The table that goes with this says all that it shows.
  <div class="timeline" aria-hidden="true">
    <div class="axis">
      for hour in ticks(@span, @step) {
        // A label this near the end would be cut off.
        if along(@span, hour) > 92.0 { continue }
        <span style.left="{along(@span, hour)}%">{tick_label(hour, @step)}</span>
      }
    </div>
    for leg in trip.legs key leg.server.id {
      <div class="name">{leg.server.name}</div>
      <Track leg={leg} span={@span} freezes={freezes} booked={booked}/>
    }
    // A server that the plan isn't for can still hold it up, by using a spare copy.
    for server in store.servers {
      if trip.legs.any(leg => leg.server.id == server.id) { continue }
      if booked.any(it => it.server_id == server.id and it.span().overlap(@span) is not none) {
        <div class="name muted">{server.name}</div>
        <div class="track other">
          <BookedBars server_id={server.id} span={@span} booked={booked}/>
        </div>
      }
    }
  </div>
}

view Track(leg: Leg, span: Span, freezes: [Freeze], booked: [BookedStep]) {
  <div class="track swatch untouchable">
    if span.length() <= most_detailed {
      for stretch in stretches(leg.server, span) key stretch.span.from {
        if stretch.access != :untouchable {
          <Bar part={stretch.span} span={span} class="window swatch {stretch.access.name}"/>
        }
      }
    }
    for freeze in freezes {
      part = freeze.span().overlap(span) else continue
      if freeze.scope.has(leg.server) {
        <Bar part={part} span={span} class="frozen" title={freeze.name}/>
      }
    }
    <BookedBars server_id={leg.server.id} span={span} booked={booked}/>
    <Bar part={leg.waiting} span={span} class="waiting"/>
    if leg.undoing.length() > 0 { <Bar part={leg.undoing} span={span} class="undoing"/> }
    <Bar part={leg.working} span={span} class="working"/>
  </div>
}

view BookedBars(server_id: Int, span: Span, booked: [BookedStep]) {
  for step in booked.filter(it => it.server_id == server_id) key step.job_id {
    part = step.span().overlap(span) else continue
    <Bar part={part} span={span} class="booked" title={store.job_name(step)}/>
  }
}

view Bar(part: Span, span: Span, ...div) {
  <div style.left="{along(span, part.from)}%" style.width="{share(span, part)}%" ...></div>
}

fn tick_label(hour: Int, step: Int) -> Text {
  if hour % 24 != 0 { return clock_text(hour) }
  if step >= week_hours { day_text(hour) } else { "{weekday_text(hour)} {day_text(hour)}" }
}
