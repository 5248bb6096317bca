import unicode
import ../rules/cluster { Server, max_servers }
import ../rules/week { Week }
import ../store
import ./forms { FormDialog, Mistake, check_seen }

// Renames a server, or adds a standby if `server` is none.
pub view ServerForm(server: Server?, on.close) {
  var name = server?.name else ""
  var team = server?.team else ""
  var copied_id: Int? = none
  var seen = server.map(names_text) else ""
  var problem: Text? = none

  fn save() {
    (new_name, new_team) = (unicode.trim(@name), unicode.trim(@team))
    check_name(new_name, server?.id)
    if server is some(existing) {
      check_seen(edit @seen, names_text(existing))
      store.change(it => it.rename_server(existing.id, new_name, new_team))
    } else {
      if store.servers.size == max_servers { fail Mistake { message: "The cluster is full." } }
      week =
        store.servers.first_where(it => it.id == @copied_id)?.week else Week.filled(:untouchable)
      store.change(it => it.add_standby(new_name, new_team, week))
    }

    on.close()
  }

  <FormDialog
    title={if server is none { "New standby" } else { "Rename the server" }}
    problem={@problem}
    on.save={save() catch mistake { @problem = mistake.message }}
    on.close={on.close()}
  >
    <label>"Name" <input value={edit @name} autofocus/></label>
    <label>"Team to ask for hours" <input value={edit @team} placeholder="Optional"/></label>
    if server is none {
      <label>
        "Its week starts as"
        <select value={edit @copied_id}>
          <option value="">"All untouchable"</option>
          for other in store.servers { <option value={other.id}>"A copy of {other.name}"</option> }
        </select>
      </label>
    }
  </FormDialog>
}

fn names_text(server: Server) -> Text {
  team = if server.team.is_empty() { "no team" } else { "the team “{server.team}”" }
  "this server to “{server.name}”, with {team}"
}

fn check_name(name: Str, own_id: Int?) {
  if name.is_empty() { fail Mistake { message: "Give the server a name." } }
  if store.servers.any(
    it => it.id != own_id and unicode.name_key(it.name) == unicode.name_key(name)
  ) {
    fail Mistake { message: "Another server has that name." }
  }
}
