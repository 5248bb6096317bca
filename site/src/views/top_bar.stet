import icons { Icon }
import ../presses
import ../store
import ./file_menu { FileMenu, start_empty }

pub view TopBar(on.help) {
  <header class="top-bar">
    <h1><Icon name={icons.paint_roller}/>"Maintenance Window Painter"</h1>
    <p class="muted roomy-only">"How long could an urgent patch be left waiting?"</p>
    <div class="tools">
      if store.is_example {
        <p class="example roomy-only">
          "This is an example. "
          <button class="link" on.click={if presses.is_meant(event) { start_empty() }}>
            "Start your own"
          </button>
        </p>
      }
      <FileMenu/>
      <button
        class="ghost icon"
        aria-label="Undo"
        data-tip="Undo"
        disabled={not store.can_undo}
        on.click={if presses.is_meant_each_time(event, "history") { store.go_back() }}
      >
        <Icon name={icons.undo_2}/>
      </button>
      <button
        class="ghost icon"
        aria-label="Redo"
        data-tip="Redo"
        disabled={not store.can_redo}
        on.click={if presses.is_meant_each_time(event, "history") { store.go_forward() }}
      >
        <Icon name={icons.redo_2}/>
      </button>
      <button class="ghost icon" aria-label="Help" data-tip="Help" on.click={on.help()}>
        <Icon name={icons.circle_question_mark}/>
      </button>
    </div>
  </header>
}
