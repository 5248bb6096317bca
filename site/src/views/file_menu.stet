// Saves the workspace as a file, opens one, or starts again.
import browser
import icons { Icon }
import json
import uploads
import widgets/dialog
import widgets/menus
import widgets/toasts
import ../rules/example
import ../rules/workspace { Workspace }
import ../store
import ../subject

pub view FileMenu() {
  <menus.Popover class="ghost" aria-label="File" popup_label="File" popup_class="file-menu">
    view label() {
      <Icon name={icons.folder}/><span class="wide-only">"File"</span>
    }
    <div class="choices">
      <button class="ghost" on.click={download()}>
        <Icon name={icons.download}/>"Save as a file"
      </button>
      <uploads.FileButton
        class="ghost"
        accept=".json,application/json"
        multiple={false}
        on.files={for file in value { open(file) }}
      >
        <Icon name={icons.folder_open}/>"Open a file…"
      </uploads.FileButton>
      <button class="ghost" on.click={start_empty()}>
        <Icon name={icons.file_plus}/>"Start an empty cluster"
      </button>
      <button
        class="ghost"
        on.click={start_with(example.workspace(store.present), "Loaded the example.")}
      >
        <Icon name={icons.sparkles}/>"Load the example"
      </button>
    </div>
  </menus.Popover>
}

fn download() {
  menus.close_popover()
  Files.download(File([json.encode(store.current)], "maintenance-windows.json"))
}

action open(file: File) {
  queue if running

  text = await Files.read_text(file)
  if json.try_decode<Workspace>(text else "") is some(opened) {
    start_with(opened, "Opened the file.")
  } else {
    toasts.show("That isn't a file that this page saved, so nothing was changed.", kind: :error)
  }
}

pub fn start_empty() { start_with(Workspace(), "Started an empty cluster.") }

action start_with(workspace: Workspace, news: Text) {
  skip if running

  menus.close_popover()
  has_own_work = not store.is_example and store.current != Workspace()
  if has_own_work {
    is_agreed = await dialog.confirm(
      "Replace your cluster?",
      detail: "Undo only lasts until this page is closed or reloaded, or another tab makes a change. To keep your cluster, save it as a file first.",
      accept: "Replace it",
      is_destructive: true,
    )

    if not is_agreed { return }
  }

  subject.show_job(none)
  store.change(it => it = copy workspace)
  toasts.show("{news} Undo brings back the one before.")
}
