import time { Date }
import unicode
import ../rules/calendar { Hour, clock_text, date_of, end_text, hour_of }
import ../rules/cluster { Freeze }
import ../rules/workspace { unsaved }
import ../store
import ./forms { FormDialog, Mistake, ServerField, scope_for }

// A freeze on every server, for the whole of tomorrow.
pub fn new_freeze() -> Freeze {
  tomorrow = (store.present.this_hour / 24 + 1) * 24
  Freeze {
    id: unsaved,
    name: "",
    scope: :everywhere,
    from: Hour(tomorrow),
    until: Hour(tomorrow + 24),
  }
}

pub view FreezeForm(freeze: Freeze, on.close) {
  var name = freeze.name
  var server_id = freeze.scope.server_id()
  var seen_servers = store.servers
  var first_day: Date? = date_of(freeze.from)
  var from_hour = freeze.from % 24

  // People name a freeze's last day, and not the day after it, so it can end at 24:00.
  var last_day: Date? = date_of(Hour(freeze.until - 1))
  var until_hour = (freeze.until - 1) % 24 + 1
  var problem: Text? = none

  fn save() {
    if unicode.trim(@name).is_empty() { fail Mistake { message: "Give the freeze a name." } }
    scope = scope_for(@server_id, edit @seen_servers)
    from = hour_on(@first_day, @from_hour, "first")
    until = hour_on(@last_day, @until_hour, "last")
    if until <= from { fail Mistake { message: "It has to end after it starts." } }
    saved = Freeze { id: freeze.id, name: unicode.trim(@name), scope, from, until }
    store.change(it => it.save_freeze(saved, replacing: freeze))
    on.close()
  }

  <FormDialog
    title={if freeze.id == unsaved { "New freeze" } else { "Change the freeze" }}
    problem={@problem}
    on.save={save() catch mistake { @problem = mistake.message }}
    on.close={on.close()}
  >
    <label>"Name" <input value={edit @name} placeholder="Year-end close" autofocus/></label>
    <ServerField server_id={edit @server_id} everywhere="Every server"/>
    <div class="pair">
      <label>"First day" <input type="date" value={edit @first_day}/></label>
      <label>
        "From (UTC)"
        <select value={edit @from_hour}>
          for hour in 0..24 { <option value={hour}>{clock_text(hour)}</option> }
        </select>
      </label>
      <label>"Last day" <input type="date" value={edit @last_day}/></label>
      <label>
        "Until (UTC)"
        <select value={edit @until_hour}>
          for hour in 1..=24 { <option value={hour}>{end_text(hour)}</option> }
        </select>
      </label>
    </div>
  </FormDialog>
}

fn hour_on(day: Date?, hour_of_day: Int, which: Str) -> Hour {
  date = day else fail Mistake { message: "Enter its {which} day." }
  hour_of(date, hour_of_day) else fail Mistake { message: "Its {which} day is too far off." }
}
