// The brushes, and a week to paint for each server.
import icons { Icon }
import ../rules/cluster { max_servers }
import ../rules/week { Access }
import ../store
import ./server_card { ServerCard }
import ./server_form { ServerForm }

var brush = Access.free

pub fn pick_brush(access: Access) { @brush = access }

pub view Painter() {
  var is_adding = false

  <section class="panel" aria-labelledby="painter-title" tabindex="-1">
    <header>
      <hgroup>
        <h2 id="painter-title">"The usual week"</h2>
        <p>"Pick a brush, and drag over the hours that each team allows. All times are UTC."</p>
      </hgroup>
      <div class="brushes" role="group" aria-label="Brush">
        for access in Access.all {
          <button
            aria-pressed={@brush == access}
            data-tip="Brush"
            data-tip-keys="{Int(access) + 1}"
            on.click={pick_brush(access)}
          >
            <span class="swatch {access.name}"></span>
            {access.label}
          </button>
        }
      </div>
    </header>
    <div class="servers">
      for at, server in store.servers {
        <ServerCard server={server} is_main={at == store.current.cluster.main()} brush={@brush}/>
      }
    </div>
    <footer>
      <p class="key">
        <span class="swatch free too-short"></span>"Too short for the patch and its undo"
      </p>
      <p class="key">
        <span class="swatch untouchable advised"></span>"The hour most worth asking for"
      </p>
      <div class="cluster">
        <SpareField/>
        <button
          class="small"
          disabled={store.servers.size == max_servers}
          on.click={@is_adding = true}
        >
          <Icon name={icons.plus}/>
          if store.servers.size == max_servers { "Six servers at most" } else { "Add a standby" }
        </button>
      </div>
    </footer>
    if @is_adding {
      <ServerForm key="new" server={none} on.close={@is_adding = false}/>
    }
  </section>
}

view SpareField() {
  live cluster = store.current.cluster

  // Sparing more than the standbys would let bookings take every copy down at once.
  live most = max(max(@cluster.main(), 1), @cluster.spare)

  <label>
    "Copies that may be down at once"
    <select value={@cluster.spare} on.change={store.change(it => it.set_spare(value))}>
      for count in 0..=@most { <option value={count}>"{count}"</option> }
    </select>
  </label>
}
