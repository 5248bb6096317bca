// The parts that the forms share.
import icons { Icon }
import widgets/dialog
import ../presses
import ../rules/cluster { Scope, Server }
import ../store

// Why a form can't be saved.
pub data Mistake { message: Text }

// A click outside doesn't close it, since that would lose a form that's half filled in.
pub view FormDialog(title: Str, problem: Text?, children: view(), on.save, on.close) {
  <dialog.AlertDialog role="dialog" aria-label={title} on.close={on.close()}>
    <form on.submit={on.save()}>
      <h2>{title}</h2>
      children()
      if problem is some(message) { <p class="alert danger" role="alert">{message}</p> }
      <footer>
        <button type="button" on.click={on.close()}>"Cancel"</button>
        <button class="primary">"Save"</button>
      </footer>
    </form>
  </dialog.AlertDialog>
}

// `server_id` is none for every server.
pub view ServerField(edit server_id: Int?, everywhere: Str) {
  <label>
    "Servers"
    <select value={edit @server_id}>
      <option value="">{everywhere}</option>
      for server in store.servers { <option value={server.id}>"Only {server.name}"</option> }
    </select>
  </label>
}

// Stops one Save if it would overwrite something that she hasn't seen. `latest` describes that, and
// `seen` is how it was described when the form opened, or when she was last told.
pub fn check_seen(edit seen: Text, latest: Str) {
  if replace(edit seen, latest) != latest {
    fail Mistake { message: "Another tab has changed {latest}. Save again to replace that." }
  }
}

// Another tab may have removed the server since she saw it, or given its id to a new one.
pub fn scope_for(server_id: Int?, edit seen: List<Server>) -> Scope {
  id = server_id else return :everywhere
  server = store.current.cluster.server(id)
    else fail Mistake { message: "That server has been removed. Choose another." }
  was = replace(edit seen, store.servers).first_where(it => it.id == id)?.name else server.name
  if was != server.name {
    fail Mistake {
      message: "Another tab has changed “{was}” to “{server.name}”. Save again if that's the server you mean.",
    }
  }

  :only(id)
}

pub view RowButtons(name: Str, on.change, on.remove) {
  <span class="row-buttons">
    <button
      class="ghost icon small"
      aria-label="Edit {name}"
      data-tip="Edit"
      on.click={on.change()}
    >
      <Icon name={icons.pencil}/>
    </button>
    <button
      class="ghost icon small"
      aria-label="Remove {name}"
      data-tip="Remove"
      on.click={if presses.is_meant(event) { on.remove() }}
    >
      <Icon name={icons.trash_2}/>
    </button>
  </span>
}
