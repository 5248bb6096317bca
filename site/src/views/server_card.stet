// One server in the painter: its name, its menu and its week.
import icons { Icon }
import widgets/menus
import widgets/toasts
import ../outlook
import ../rules/cluster { Server }
import ../rules/week { Access, Block }
import ../store
import ./server_form { ServerForm }
import ./week_grid { WeekGrid }

const whole_week = Block { anchor: 0, corner: 167 }

pub view ServerCard(server: Server, is_main: Bool, brush: Access) {
  var is_renaming = false

  <article class="server">
    <div class="title">
      <h3>{server.name}</h3>
      <span class="badge" class.primary={is_main}>
        if is_main { "Main" } else { "Standby" }
      </span>
      <span class="team muted">{server.team}</span>
      <menus.Menu class="ghost icon small" aria-label="More for {server.name}">
        view label() { <Icon name={icons.ellipsis}/> }
        <menus.MenuItem on.click={@is_renaming = true}>"Rename…"</menus.MenuItem>
        <menus.MenuItem
          on.click={store.change(it => it.paint(server.id, whole_week, :untouchable))}
        >
          "Clear the week"
        </menus.MenuItem>
        if not is_main {
          <menus.MenuItem on.click={store.change(it => it.make_main(server.id))}>
            "Make it the main server"
          </menus.MenuItem>
          <menus.MenuItem on.click={remove(server)}>"Remove"</menus.MenuItem>
        }
      </menus.Menu>
    </div>
    <WeekGrid
      server={server}
      patch={store.current.patch}
      brush={brush}
      advised={advised_slot(server)}
      on.paint={store.change(it => it.paint(server.id, value, brush))}
    />
    if @is_renaming {
      <ServerForm key={server.id} server={copy server} on.close={@is_renaming = false}/>
    }
  </article>
}

fn advised_slot(server: Server) -> Int? {
  best = try (try outlook.offers).first()
  if best.ask.server_id == server.id { best.ask.slot } else { none }
}

fn remove(server: Server) {
  own = if outlook.bookings.is_empty() {
    "jobs and freezes"
  } else {
    "jobs, freezes and booked steps"
  }

  toasts.show("Removed {server.name}, with its own {own}. Undo brings it back.")
  store.change(it => it.remove_standby(server.id))
}
