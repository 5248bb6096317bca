// The parts that the forms share.
import icons { Icon }
import widgets/dialog
import ../rules/cluster { Scope }
import ../store

// Why a form can't be saved.
pub data Mistake { message: Text }

// A click outside doesn't close it, since that would lose a form that's half filled in.
pub view FormDialog(title: Str, problem: Text?, children: view(), on.save, on.close) {
  <dialog.AlertDialog role="dialog" aria-label={title} on.close={on.close()}>
    <form on.submit={on.save()}>
      <h2>{title}</h2>
      children()
      if problem is some(message) { <p class="alert danger" role="alert">{message}</p> }
      <footer>
        <button type="button" on.click={on.close()}>"Cancel"</button>
        <button class="primary">"Save"</button>
      </footer>
    </form>
  </dialog.AlertDialog>
}

// `server_id` is none for every server.
pub view ServerField(edit server_id: Int?, everywhere: Str) {
  <label>
    "Servers"
    <select value={edit @server_id}>
      <option value="">{everywhere}</option>
      for server in store.servers { <option value={server.id}>"Only {server.name}"</option> }
    </select>
  </label>
}

// Another tab may have removed the server while the form was open.
pub fn scope_for(server_id: Int?) -> Scope {
  id = server_id else return :everywhere
  if store.current.cluster.server(id) is none {
    fail Mistake { message: "That server has been removed. Choose another." }
  }

  :only(id)
}

pub fn scope_text(scope: Scope) -> Text {
  id = scope.server_id() else return "Every server"
  store.current.cluster.server(id)?.name else ""
}

pub view RowButtons(name: Str, on.change, on.remove) {
  <span class="row-buttons">
    <button
      class="ghost icon small"
      aria-label="Edit {name}"
      data-tip="Edit"
      on.click={on.change()}
    >
      <Icon name={icons.pencil}/>
    </button>
    // The next row moves up under the pointer, so a double click would remove that too.
    <button
      class="ghost icon small"
      aria-label="Remove {name}"
      data-tip="Remove"
      on.click={if event.click_count < 2 { on.remove() }}
    >
      <Icon name={icons.trash_2}/>
    </button>
  </span>
}
