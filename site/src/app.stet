import widgets/dialog
import widgets/shortcuts { Command }
import widgets/toasts
import widgets/tooltips
import ./outlook { RealStopwatch, Stopwatch }
import ./presses
import ./rules/week { Access }
import ./store
import ./views/best_hour { BestHour }
import ./views/freezes { Freezes }
import ./views/help { Help }
import ./views/jobs { Jobs }
import ./views/painter { Painter, pick_brush }
import ./views/plan_panel { PlanPanel }
import ./views/schedule { Schedule }
import ./views/steady
import ./views/top_bar { TopBar }
import ./views/verdicts { StuckJobs, WorstWait }
import ./views/wait_chart { WaitChart }

with Stopwatch = RealStopwatch {}

type Shortcut = brush(Access) | undo | redo | help

const commands: List<Command<Shortcut>> = [
  Command { id: :brush(:free), label: "Brush: free for downtime", keys: "1" },
  Command { id: :brush(:reduced), label: "Brush: reduced service only", keys: "2" },
  Command { id: :brush(:untouchable), label: "Brush: untouchable", keys: "3" },
  Command { id: :undo, label: "Undo", keys: "mod+z" },
  Command { id: :redo, label: "Redo", keys: "mod+shift+z" },
  Command { id: :help, label: "Help", keys: "?" },
]

view Page() {
  var listener = shortcuts.Listener()
  var shows_help = false

  fn run(shortcut: Shortcut) {
    match shortcut {
      :brush(access) => pick_brush(access)
      :undo => store.go_back()
      :redo => store.go_forward()
      :help => @shows_help = true
    }
  }

  <div
    class="page"
    on.keydown={if @listener.press(event, commands) is some(shortcut) { run(shortcut) }}
    on.pointerdown={
      presses.note_press(event)
      steady.note_press()
    }
    on.pointerup={presses.note_lift(event)}
  >
    <TopBar on.help={@shows_help = true}/>
    <main>
      if store.is_unreadable {
        <p class="alert warning" role="alert">
          "What this browser had saved couldn't be read, so this is the example."
        </p>
      }
      <Painter/>
      <div class="verdicts">
        <WorstWait/>
        <StuckJobs/>
        <BestHour/>
      </div>
      <WaitChart/>
      <PlanPanel/>
      <div class="lists">
        <Jobs/>
        <Freezes/>
      </div>
      <Schedule/>
    </main>
    if @shows_help {
      <Help on.close={@shows_help = false}><shortcuts.Sheet commands={commands}/></Help>
    }
    <dialog.ConfirmDialog/>
    <toasts.ToastList/>
    <tooltips.Tooltips/>
  </div>
}
