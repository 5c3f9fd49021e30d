// An earthwork calculator for a short forest road. The arithmetic is in rules/, the state is in
// project.stet, and each part of the page is in views/.
import browser
import icons { Icon }
import page
import widgets/shortcuts
import widgets/toasts
import widgets/tooltips
import ./project
import ./spare_zeros
import ./typing
import ./views/along { AlongTheRoad }
import ./views/design_form { DesignForm }
import ./views/haul_list { HaulList }
import ./views/overview { Overview }
import ./views/quantities { Quantities }
import ./views/sections { Sections }
import ./views/stations { Stations }
import ./views/toolbar { Toolbar }
import ./views/unread_roads { UnreadRoads }

type Step = back | forward

const commands = [
  shortcuts.Command { id: Step.back, label: "Undo", keys: "mod+z" },
  shortcuts.Command { id: Step.forward, label: "Redo", keys: "mod+shift+z" },
]

// The keys that step a number field or the slider.
const stepping_keys = ["ArrowUp", "ArrowDown", "ArrowLeft", "ArrowRight", "PageUp", "PageDown"]

// A held key goes on repeating through a press of one of these.
const modifier_keys = ["Shift", "Control", "Alt", "Meta"]

view Page() {
  var listener = shortcuts.Listener()

  // The wide drawings have a unit to a pixel, so that their labels are one size on any screen.
  var drawing_width = 800.0

  task measure {
    await page.watch_rect("#sketch", box => if box is some(found) {
      @drawing_width = max(found.width, 240.0)
    })
  }

  fn press(event: KeyEvent) {
    if not event.repeat and not modifier_keys.has(event.key) { project.end_hold() }
    if stepping_keys.has(event.key) { project.press_key(event.key) }

    // The browser isn't left to undo anything in a field. It would go back to an earlier one, and
    // change its text without changing the road.
    step = @listener.press(KeyEvent { ..event, in_text_field: false }, commands) else return
    if typing.is_waiting() {
      if step == :back { typing.take_back() }
      return
    }

    typing.end()
    match step {
      :back => project.step_back()
      :forward => project.step_forward()
    }
  }

  // A key that was let go in another window sends no keyup.
  fn start_afresh() {
    typing.end()
    project.end_hold()
  }

  <div
    class="app"
    on.mount={spare_zeros.drop_within(element)}
    on.keydown={press(event)}
    on.keyup={project.release_key(event.key)}
    on.pointerdown={project.end_hold()}
    on.beforeinput={typing.note_text()}
    on.input={typing.begin()}
    on.change={typing.end()}
    on.focusin={start_afresh()}
  >
    <header class="masthead">
      <Icon name={icons.mountain}/>
      <h1>"Cut and Fill Balance"</h1>
      <p>"Find the height at which a road's digging builds its own embankments."</p>
      <Toolbar/>
    </header>
    <UnreadRoads/>
    <main>
      <Overview plan={project.shown} width={@drawing_width}/>
      <div class="entries">
        <Stations/>
        <DesignForm design={project.current.design}/>
      </div>
      <div class="results">
        <AlongTheRoad plan={project.shown} width={@drawing_width}/>
        <HaulList plan={project.shown}/>
        <Sections plan={project.shown}/>
        <Quantities plan={project.shown}/>
      </div>
    </main>
    <toasts.ToastList/>
    <tooltips.Tooltips/>
  </div>
}
