// An earthwork calculator for a short forest road. The arithmetic is in rules/, the state is in
// project.stet, and each part of the page is in views/.
import icons { Icon }
import page
import widgets/shortcuts
import widgets/toasts
import widgets/tooltips
import ./project
import ./views/along { AlongTheRoad }
import ./views/design_form { DesignForm }
import ./views/haul_list { HaulList }
import ./views/overview { Overview }
import ./views/quantities { Quantities }
import ./views/sections { Sections }
import ./views/stations { Stations }
import ./views/toolbar { Toolbar }
import ./views/unread_roads { UnreadRoads }

type Step = back | forward

const commands = [
  shortcuts.Command { id: Step.back, label: "Undo", keys: "mod+z" },
  shortcuts.Command { id: Step.forward, label: "Redo", keys: "mod+shift+z" },
]

// The keys that step a number field or the slider.
const stepping_keys = ["ArrowUp", "ArrowDown", "ArrowLeft", "ArrowRight", "PageUp", "PageDown"]

view Page() {
  var listener = shortcuts.Listener()

  // Whether the field that has the focus holds typing that hasn't been entered yet.
  var is_typing = false

  // The wide drawings have a unit to a pixel, so that their labels are one size on any screen.
  var drawing_width = 800.0

  task measure {
    await page.watch_rect("#sketch", box => if box is some(found) {
      @drawing_width = max(found.width, 240.0)
    })
  }

  fn press(event: KeyEvent) {
    project.set_key_repeating(event.repeat and stepping_keys.has(event.key))

    // The browser is left to undo only such typing. Otherwise it would go back to an earlier field,
    // and change its text without changing the road.
    is_for_field = event.in_text_field and @is_typing
    step = @listener.press(KeyEvent { ..event, in_text_field: is_for_field }, commands) else return
    match step {
      :back => project.step_back()
      :forward => project.step_forward()
    }
  }

  // A key that was let go in another window sends no keyup.
  fn start_afresh() {
    @is_typing = false
    project.set_key_repeating(false)
  }

  <div
    class="app"
    on.keydown={press(event)}
    on.keyup={project.set_key_repeating(false)}
    on.input={@is_typing = event.input_type != "historyUndo"}
    on.change={@is_typing = is_entry_refused()}
    on.focusin={start_afresh()}
  >
    <header class="masthead">
      <Icon name={icons.mountain}/>
      <h1>"Cut and Fill Balance"</h1>
      <p>"Find the height at which a road's digging builds its own embankments."</p>
      <Toolbar/>
    </header>
    <UnreadRoads/>
    <main>
      <Overview plan={project.shown} width={@drawing_width}/>
      <div class="entries">
        <Stations/>
        <DesignForm design={project.current.design}/>
      </div>
      <div class="results">
        <AlongTheRoad plan={project.shown} width={@drawing_width}/>
        <HaulList plan={project.shown}/>
        <Sections plan={project.shown}/>
        <Quantities plan={project.shown}/>
      </div>
    </main>
    <toasts.ToastList/>
    <tooltips.Tooltips/>
  </div>
}

// Text that a field can't take stays there after Enter.
fn is_entry_refused() -> Bool { not Window.find("input:focus:invalid", "type").is_empty() }
