// The commands that apply to the whole road.
import browser
import icons { Icon }
import json
import uploads
import widgets/menus
import widgets/toasts
import ../changes
import ../examples { Example }
import ../project
import ../rules/road { Road, read_road }

// The longest survey takes about a fiftieth of this.
const max_file_bytes = 1_000_000

pub view Toolbar() {
  <div class="toolbar">
    <button
      class="ghost icon"
      aria-label="Undo"
      data-tip="Undo"
      disabled={not changes.can_undo}
      on.click={changes.step_back()}
    >
      <Icon name={icons.undo_2}/>
    </button>
    <button
      class="ghost icon"
      aria-label="Redo"
      data-tip="Redo"
      disabled={not changes.can_redo}
      on.click={changes.step_forward()}
    >
      <Icon name={icons.redo_2}/>
    </button>
    <menus.Menu class="ghost">
      view label() { <Icon name={icons.trees}/>"Start from" }
      for example in Example.all {
        <menus.MenuItem on.click={start_from(example.road())}>{example.label}</menus.MenuItem>
      }
    </menus.Menu>
    <uploads.FileButton
      class="ghost"
      accept=".json"
      multiple={false}
      on.files={for file in value { open_file(file) }}
    >
      <Icon name={icons.folder_open}/><span>"Open"</span>
    </uploads.FileButton>
    <button class="ghost" on.click={save_file()}>
      <Icon name={icons.save}/><span>"Save"</span>
    </button>
    <button class="ghost" on.click={Window.print()}>
      <Icon name={icons.printer}/><span>"Print"</span>
    </button>
  </div>
}

fn start_from(road: Road) {
  if project.current == road { return }
  project.open(road)
  toasts.show("The road was replaced. Undo brings it back.")
}

fn save_file() {
  Files.download(File([json.encode(project.current)], "road.json"))
}

action open_file(file: File) {
  queue if running

  text = if Files.size(file) <= max_file_bytes { await Files.read_text(file) } else { none }
  match read_road(text else "") {
    some(road) => start_from(road)
    none => toasts.show("That file isn't a road that this page saved.", kind: :error)
  }
}
