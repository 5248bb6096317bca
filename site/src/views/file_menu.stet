// Saves the workspace as a file, opens one, or starts again. Undo reverses any of these changes.
import browser
import icons { Icon }
import json
import uploads
import widgets/menus
import widgets/toasts
import ../rules/example
import ../rules/workspace { Workspace }
import ../store
import ../subject

pub view FileMenu() {
  <menus.Popover class="ghost" aria-label="File" popup_label="File" popup_class="file-menu">
    view label() {
      <Icon name={icons.folder}/><span class="wide-only">"File"</span>
    }
    <div class="choices">
      <button class="ghost" on.click={download()}>
        <Icon name={icons.download}/>"Save as a file"
      </button>
      <uploads.FileButton
        class="ghost"
        accept=".json,application/json"
        multiple={false}
        on.files={for file in value { open(file) }}
      >
        <Icon name={icons.folder_open}/>"Open a file…"
      </uploads.FileButton>
      <button class="ghost" on.click={start_empty()}>
        <Icon name={icons.file_plus}/>"Start an empty cluster"
      </button>
      <button
        class="ghost"
        on.click={start_with(example.workspace(store.now), "Loaded the example.")}
      >
        <Icon name={icons.sparkles}/>"Load the example"
      </button>
    </div>
  </menus.Popover>
}

fn download() {
  menus.close_popover()
  Files.download(File([json.encode(store.current)], "maintenance-windows.json"))
}

action open(file: File) {
  queue if running

  text = await Files.read_text(file)
  if json.try_decode<Workspace>(text else "") is some(opened) {
    start_with(opened, "Opened the file.")
  } else {
    toasts.show("That isn't a file that this page saved, so nothing was changed.", kind: :error)
  }
}

pub fn start_empty() { start_with(Workspace(), "Started an empty cluster.") }

fn start_with(workspace: Workspace, news: Str) {
  menus.close_popover()
  subject.show_job(none)
  store.change(it => it = copy workspace)
  toasts.show("{news} Undo brings back the one before.")
}
