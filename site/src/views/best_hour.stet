// The extra hour that's most worth asking for, and the next best in case the team says no.
import icons { Icon }
import widgets/toasts
import ../outlook
import ../presses
import ../rules/advice { Offer }
import ../rules/calendar { length_text }
import ../rules/cluster { Server }
import ../rules/request { Request }
import ../store
import ./clipboard
import ./warnings { Warning, patch_distant_warning }

pub view BestHour() {
  <section
    id="best-hour"
    class="panel verdict"
    aria-labelledby="best-title"
    aria-busy={outlook.offers is none}
  >
    <h2 id="best-title">"The extra hour most worth asking for"</h2>
    if outlook.offers is some(offers) {
      if offers.first() is some(best) {
        <Best offer={best}/>
        if offers.size > 1 {
          <h3>"If they say no"</h3>
          <ul>
            for offer in offers[1..] { <RunnerUp offer={offer}/> }
          </ul>
        }
      } else {
        <p class="answer">"No single hour helps"</p>
        <p class="muted">
          if outlook.patch_forecast is none {
            "One more hour wouldn't be enough for the patch to fit."
          } else {
            "None would shorten the patch's wait, or let another job fit."
          }
        </p>
      }
    } else {
      <p class="answer muted">"Trying each hour…"</p>
      <progress aria-label="Hours tried" max="100" value={outlook.percent_weighed}></progress>
    }
  </section>
}

view Best(offer: Offer) {
  server = store.current.cluster.server(offer.ask.server_id) else return
  request = offer.ask.request()

  <p class="answer">"{request.hours_text()} " <small>"on {server.name}"</small></p>
  <p class="gain">
    "Ask {server.owner()} for {request.impact.label.lower_ascii()}. {gains(offer).join(" ")}"
  </p>
  <Warning text={patch_distant_warning()}/>
  <div class="row">
    <button
      class="primary small"
      on.click={if presses.is_meant(event) { paint_in(request, server) }}
    >
      <Icon name={icons.paintbrush}/>"Paint it in"
    </button>
    <button class="small" on.click={copy_message(offer, server)}>
      <Icon name={icons.clipboard_copy}/>"Copy a message"
    </button>
  </div>
}

view RunnerUp(offer: Offer) {
  server = store.current.cluster.server(offer.ask.server_id) else return
  request = offer.ask.request()

  <li>
    <button
      class="link"
      aria-label="Paint in {request.hours_text()} on {server.name}"
      data-tip="Paint it in"
      on.click={if presses.is_meant(event) { paint_in(request, server) }}
    >
      "{request.hours_text()} on {server.name}"
    </button>
    " "
    <span class="muted">{brief_gain(offer)}</span>
  </li>
}

pub fn paint_in(request: Request, server: Server) {
  toasts.show("Painted {request.hours_text()} on {server.name}.")
  store.change(it => it.grant(request))
}

fn copy_message(offer: Offer, server: Server) {
  news = "Copied a message that asks for this hour."
  clipboard.copy_text(message(offer, server), "the message", news)
}

fn message(offer: Offer, server: Server) -> Text {
  request = offer.ask.request()
  question = "Could you allow {request.impact.label.lower_ascii()} on {server.name} every {request.hours_text()} UTC?"
  plea = "{question} {gains(offer).join(" ")}"
  if patch_distant_warning() is some(warning) { "{plea} {warning}" } else { plea }
}

// A sentence for each thing that the hour would change.
fn gains(offer: Offer) -> List<Text> {
  var sentences = List<Text>()
  if wait_gain(offer) is some(sentence) { sentences.push(sentence) }
  for name in freed_jobs(offer) { sentences.push("“{name}” would fit.") }
  sentences
}

fn wait_gain(offer: Offer) -> Text? {
  worst = try offer.outcome.worst
  before = outlook.patch_forecast
    else return "An urgent patch would fit, with a worst wait of {length_text(worst)}."

  if worst < before.worst() {
    return "An urgent patch's worst wait would fall from {length_text(before.worst())} to {length_text(worst)}."
  }

  if offer.outcome.total == before.year_waits.sum() { return none }
  "An urgent patch's worst wait would stay, but some would be done sooner."
}

fn brief_gain(offer: Offer) -> Text {
  if offer.outcome.worst is some(worst) and outlook.patch_forecast?.worst() != worst {
    return "worst {length_text(worst)}"
  }

  if freed_jobs(offer).first() is some(name) { "fits “{name}”" } else { "shortens some waits" }
}

fn freed_jobs(offer: Offer) -> List<Text> {
  outlook.stuck_jobs.filter(job => not offer.outcome.stuck_jobs.has(job)).map(job => job.name)
}
