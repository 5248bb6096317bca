// The wait for every hour of arrival. A slider lies unseen over the chart, so that a pointer, the
// keys and a screen reader can all choose an hour.
import ../outlook
import ../rules/calendar { Span, day_text, length_text }
import ../rules/forecast { Forecast }
import ../rules/week { week_hours }
import ../store { time_text }
import ../subject
import ./scale { along, outline, share, tick_step, ticks }
import ./warnings { Warning, chart_distant_warning }

pub view WaitChart() {
  <section id="waits" class="panel" aria-labelledby="waits-title">
    <header>
      <hgroup>
        <h2 id="waits-title">"The wait, for every arrival hour"</h2>
        <p>
          "Each of the next {outlook.arrivals.length().with_commas()} hours is tried. Drag along the chart to see its plan."
        </p>
      </hgroup>
      <div class="row">
        <select
          aria-label="Work to chart"
          value={subject.job?.id}
          on.change={subject.show_job(value)}
        >
          <option value="">"Urgent patch"</option>
          for job in store.current.jobs { <option value={job.id}>{job.name}</option> }
        </select>
        <button
          disabled={subject.forecast is none}
          on.click={subject.show_arrival(store.present.now)}
        >
          "Now"
        </button>
        <button disabled={subject.forecast is none} on.click={subject.show_arrival(none)}>
          "Worst hour"
        </button>
      </div>
    </header>
    if subject.forecast is some(forecast) {
      <Plot forecast={forecast}/>
      <Warning text={chart_distant_warning()}/>
    } else {
      <p class="empty">
        "“{subject.name}” never fits, so it would wait forever. What it lacks is listed above."
      </p>
    }
  </section>
}

// What the patch's waits would be with the advised hour.
fn hoped_for() -> Forecast? {
  if subject.job is not none { return none }
  var granted = copy store.current
  granted.grant((try (try outlook.offers).first()).ask.request())
  Forecast.of(granted.cluster, granted.patch, outlook.arrivals)
}

view Plot(forecast: Forecast) {
  live last = forecast.waits.size - 1
  live across = Span { from: forecast.from, until: forecast.from + @last }
  live step = tick_step(forecast.worst(), 4)
  live up = Span { from: 0, until: forecast.worst().ceil_div(@step) * @step }
  live line = outline(forecast.waits, @up.until)
  live target = if subject.job is none and store.current.target < @up.until {
    some(store.current.target)
  } else {
    none
  }

  live hope = hoped_for()
  live wait = forecast.waits[subject.arrival - forecast.from]
  live reading = "{time_text(subject.arrival)} waits {length_text(@wait)}"

  <div class="plot">
    for hours in ticks(Span { from: 0, until: @up.until + 1 }, @step) {
      <div class="level" style.bottom="{along(@up, hours)}%"><span>{length_text(hours)}</span></div>
    }
    for monday in ticks(@across, max(week_hours, tick_step(@last, 10))) {
      <div class="tick" style.left="{along(@across, monday)}%"><span>{day_text(monday)}</span></div>
    }
    for freeze in subject.cluster.freezes {
      if not subject.cluster.is_under(freeze) { continue }
      part = freeze.span().overlap(@across) else continue
      <Band part={part} across={@across} name={freeze.name} class="frozen"/>
    }
    for booked in subject.booked key "{booked.job_id} {booked.server_id}" {
      part = booked.span().overlap(@across) else continue
      <Band part={part} across={@across} name={store.job_name(booked)} class="booked"/>
    }
    <svg viewBox="0 0 {@last} {@up.until}" preserveAspectRatio="none" aria-hidden="true">
      <path class="area" d="{@line} V{@up.until} H0 Z"/>
      if @hope is some(better) { <path class="hope" d={outline(better.waits, @up.until)}/> }
      <path class="line" d={@line}/>
      if @target is some(hours) {
        <clipPath id="over-target"><rect width={@last} height={@up.until - hours}/></clipPath>
        <path class="late" clip-path="url(#over-target)" d="{@line} V{@up.until} H0 Z"/>
      }
    </svg>
    if @target is some(hours) {
      <div class="target" style.bottom="{along(@up, hours)}%"></div>
    }
    <div class="cursor" style.left="{along(@across, subject.arrival)}%" aria-hidden="true">
      <span class="dot" style.bottom="{along(@up, @wait)}%"></span>
      <span class="reading" style.translate="{-along(@across, subject.arrival)}%">{@reading}</span>
    </div>
    <input
      type="range"
      aria-label="Arrival hour"
      aria-valuetext={@reading}
      min="0"
      max={@last}
      value={subject.arrival - forecast.from}
      on.input={subject.show_arrival(forecast.from + value)}
    />
  </div>
  <footer>
    <p class="key"><span class="sample"></span>"Wait until it's done"</p>
    if @target is some(hours) {
      <p class="key">
        <span class="sample is-late"></span>"Over the target of {length_text(hours)}"
      </p>
    }
    if @hope is not none {
      <p class="key"><span class="sample is-hope"></span>"With the extra hour"</p>
    }
    <p class="key"><span class="swatch frozen"></span>"Freeze"</p>
    if not subject.booked.is_empty() {
      <p class="key"><span class="swatch booked"></span>"Booking"</p>
    }
  </footer>
}

view Band(part: Span, across: Span, name: Str, ...div) {
  <div
    class="band"
    style.left="{along(across, part.from)}%"
    style.width="{share(across, part)}%"
    ...
  >
    <span>{name}</span>
  </div>
}
