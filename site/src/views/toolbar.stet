// The commands that apply to the whole road.
import icons { Icon }
import widgets/menus
import widgets/toasts
import ../examples { Example }
import ../project

pub view Toolbar() {
  <div class="toolbar">
    <button
      class="ghost icon"
      aria-label="Undo"
      data-tip="Undo"
      disabled={not project.can_undo}
      on.click={project.step_back()}
    >
      <Icon name={icons.undo_2}/>
    </button>
    <button
      class="ghost icon"
      aria-label="Redo"
      data-tip="Redo"
      disabled={not project.can_redo}
      on.click={project.step_forward()}
    >
      <Icon name={icons.redo_2}/>
    </button>
    <menus.Menu class="ghost">
      view label() { <Icon name={icons.trees}/>"Start from" }
      for example in Example.all {
        <menus.MenuItem on.click={start_from(example)}>{example.label}</menus.MenuItem>
      }
    </menus.Menu>
  </div>
}

fn start_from(example: Example) {
  if project.current == example.road() { return }
  project.open(example.road())
  toasts.show("The road was replaced. Undo brings it back.")
}
