// The list of dated freezes.
import fields
import icons { Icon }
import extra/data_table { actions_column, column }
import widgets/toasts
import ../outlook
import ../rules/calendar { dated_text, length_text }
import ../rules/cluster { Freeze }
import ../store
import ./forms { RowButtons }
import ./freeze_form { FreezeForm, new_freeze }

data FreezeRow { id: Int, name: Text, servers: Text, dates: Text, note: Text }
FreezeRow is fields.Fields

pub view Freezes() {
  var editing: Freeze? = none

  live freezes = store.current.cluster.freezes.sorted_by(freeze => freeze.from)
  live columns = [
    column("name", "Freeze", sortable: false, cell_class: "wrap"),
    column("dates", "When", sortable: false, cell_class: "wrap"),
    actions_column("Actions", width: 84),
  ]
  live table = data_table.table(@freezes.map(row_of), row => "{row.id}", @columns)

  <section id="freezes" class="panel" aria-labelledby="freezes-title" tabindex="-1">
    <header>
      <hgroup>
        <h2 id="freezes-title">"Dated freezes"</h2>
        <p>"Nothing is done in a freeze, whatever the week says."</p>
      </hgroup>
      <button on.click={@editing = new_freeze()}>
        <Icon name={icons.snowflake}/>"Add a freeze"
      </button>
    </header>
    <data_table.Table
      table={@table}
      label="Freezes"
      empty="There are no freezes, so every week is as it's painted."
    >
      view cell(row, field) {
        match field {
          "name" => <div class="two-lines"><b>{row.name}</b>" "<small>{row.servers}</small></div>
          "dates" => <div class="two-lines">"{row.dates} "<small>{row.note}</small></div>
          else => <RowButtons
            name={row.name}
            on.change={@editing = @freezes.first_where(freeze => freeze.id == row.id)}
            on.remove={remove(row)}
          />
        }
      }
    </data_table.Table>
    if @table.page_count > 1 { <data_table.Footer table={@table}/> }
    if @editing is some(freeze) {
      <FreezeForm key={freeze.id} freeze={freeze} on.close={@editing = none}/>
    }
  </section>
}

fn remove(row: FreezeRow) {
  toasts.show("Removed “{row.name}”. Undo brings it back.")
  store.change(it => it.remove_freeze(row.id))
}

fn row_of(freeze: Freeze) -> FreezeRow {
  FreezeRow {
    id: freeze.id,
    name: freeze.name,
    servers: store.scope_text(freeze.scope),
    dates: dated_text(freeze.span()),
    note: "{length_text(freeze.span().length())}{standing(freeze)}",
  }
}

fn standing(freeze: Freeze) -> Str {
  if freeze.until <= store.present.this_hour { return ", and over" }
  if outlook.distant.freezes.has(freeze) {
    return ", and runs past the year of arrivals that are tried"
  }

  if freeze.from <= store.present.this_hour { ", and in force now" } else { "" }
}
