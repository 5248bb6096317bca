// The brushes, and a week to paint for each server.
import ../outlook
import ../rules/cluster { Server }
import ../rules/week { Access }
import ../store
import ./week_grid { WeekGrid }

var brush = Access.free

pub fn pick_brush(access: Access) { @brush = access }

pub view Painter() {
  <section class="panel" aria-labelledby="painter-title">
    <header>
      <hgroup>
        <h2 id="painter-title">"The usual week"</h2>
        <p>"Pick a brush, and drag over the hours that each team allows."</p>
      </hgroup>
      <div class="brushes" role="group" aria-label="Brush">
        for access in Access.all {
          <button
            aria-pressed={@brush == access}
            data-tip="Brush"
            data-tip-keys="{Int(access) + 1}"
            on.click={pick_brush(access)}
          >
            <span class="swatch {access.name}"></span>
            {access.label}
          </button>
        }
      </div>
    </header>
    <div class="servers">
      for at, server in store.servers {
        <ServerCard server={server} is_main={at == store.current.cluster.main()}/>
      }
    </div>
    <footer>
      <p class="key">
        <span class="swatch free too-short"></span>"Too short for the patch and its undo"
      </p>
      <p class="key">
        <span class="swatch untouchable advised"></span>"The hour most worth asking for"
      </p>
    </footer>
  </section>
}

view ServerCard(server: Server, is_main: Bool) {
  <article class="server">
    <div class="title">
      <h3>{server.name}</h3>
      <span class="badge" class.primary={is_main}>
        if is_main { "Main" } else { "Standby" }
      </span>
      <span class="team muted">{server.team}</span>
    </div>
    <WeekGrid
      server={server}
      patch={store.current.patch}
      brush={@brush}
      advised={advised_slot(server)}
      on.paint={store.change(it => it.paint(server.id, value, @brush))}
    />
  </article>
}

fn advised_slot(server: Server) -> Int? {
  best = try (try outlook.offers).first()
  if best.ask.server_id == server.id { best.ask.slot } else { none }
}
