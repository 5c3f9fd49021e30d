// What counts as one change to the road, which is what Undo and Redo go by. No other file can write
// the road, or has to know these rules.
//
// - An entry or a button is one change, unless it's refused or leaves the road as it was.
// - Typing is no change until it's entered. While it waits, Ctrl+Z takes it back and does no more.
// - A drag is one change, which is made when it ends.
// - A keystroke is one change, however often the key repeats and steps a number.
import storage
import extra/undo
import widgets/shortcuts
import ./examples { Example }
import ./rules/road { Road }
import ./rules/volumes { RoadHeight }
import ./typing

pub const road_key = "road"

// Undo would erase another tab's work, so a change from there clears the history.
live saved = storage.slot(road_key, Example.spur_and_gully.road(), on.outside_change: forget_all())
pub live latest = @saved.value

var history = undo.History<Road>.new(max_steps: 200)
pub live can_undo = @history.can_undo() or @has_keystroke_changed_road
pub live can_redo = @history.can_redo() and not @has_keystroke_changed_road

// If `make_change` fails, nothing changes.
pub fn make<E>(make_change: fn(edit Road) fails E) {
  // A field reports its old text as an entry when its typing is taken back. She didn't enter that,
  // and from Road height it would hold a road that was following the balance.
  if typing.is_taking_back { return }

  var changed = copy @latest
  if @keystroke is none {
    @history.change(edit changed, make_change)
  } else {
    make_change(edit changed)
  }

  save(changed)
}

pub fn step_back() {
  end_keystroke()
  var earlier = copy @latest
  if @history.undo(edit earlier) { save(earlier) }
}

pub fn step_forward() {
  end_keystroke()
  var later = copy @latest
  if @history.redo(edit later) { save(later) }
}

fn save(road: Road) {
  if road != @latest { @run = none }
  end_drag()
  @saved.set(road)
}

fn forget_all() {
  @keystroke = none
  @run = none
  @history.clear()
}

// Drags

// The height under the pointer, which is shown but not saved.
pub var dragged_height: RoadHeight? = none

pub fn drag_to(height: RoadHeight) { @dragged_height = height }

pub fn end_drag() { @dragged_height = none }

// Keystrokes

// A keystroke lasts from when a stepping key goes down until it's let go. It joins the history at
// its end, since only then is it known whether the road has changed.
data Keystroke { key_name: Text, before: Road }
var keystroke: Keystroke? = none
live has_keystroke_changed_road = @keystroke is some(stroke) and stroke.before != @latest

// The keys that step a number field or the slider.
const stepping_keys = ["ArrowUp", "ArrowDown", "ArrowLeft", "ArrowRight", "PageUp", "PageDown"]

// A key goes on repeating through a press of one of these.
const modifier_keys = ["Shift", "Control", "Alt", "Meta"]

fn key_went_down(event: KeyEvent) {
  if not event.repeat and not modifier_keys.has(event.key) { end_keystroke() }
  if stepping_keys.has(event.key) and @keystroke?.key_name != event.key {
    end_keystroke()
    @keystroke = Keystroke { key_name: event.key, before: @latest }
  }
}

fn key_came_up(event: KeyEvent) {
  if @keystroke?.key_name == event.key { end_keystroke() }
}

fn end_keystroke() {
  if @keystroke is some(stroke) and stroke.before != @latest { @history.record(stroke.before) }
  @keystroke = none
}

// Runs of steps

// A key's steps on one station's distance, with no other change between them. A run may take in
// several keystrokes, and makes no difference to Undo.
data Run { station_id: Int, before: Road }
var run: Run? = none

// This is `make` for a station's distance. Moving the first station rounds a held height, so each
// step is taken from the road before its run, or the rounding would add up and move the road.
pub fn make_move<E>(station_id: Int, move: fn(edit Road) fails E) {
  before = road_before_run(station_id)
  var moved = copy before
  move(edit moved)
  make(it => it = copy moved)
  if @keystroke is not none { @run = Run { station_id, before } }
}

// A distance that's typed carries on no run.
fn road_before_run(station_id: Int) -> Road {
  if @keystroke is not none and @run is some(run) and run.station_id == station_id {
    run.before
  } else {
    @latest
  }
}

// The page's events

type Shortcut = back | forward

const commands = [
  shortcuts.Command { id: Shortcut.back, label: "Undo", keys: "mod+z" },
  shortcuts.Command { id: Shortcut.forward, label: "Redo", keys: "mod+shift+z" },
]

fn obey(shortcut: Shortcut) {
  if typing.is_waiting() {
    if shortcut == :back { typing.take_back() }
    return
  }

  typing.end()
  match shortcut {
    :back => step_back()
    :forward => step_forward()
  }
}

// A key that was let go in another window sends no keyup.
fn focus_moved() {
  typing.end()
  end_keystroke()
}

// Every control that changes the road has to be inside this, so that its keys and typing are heard.
pub view Scope(children: view(), ...div) {
  var listener = shortcuts.Listener()

  // The browser isn't left to undo anything in a field. It would go back to an earlier one, and
  // change its text without changing the road.
  fn press(event: KeyEvent) {
    key_went_down(event)
    if @listener.press(KeyEvent { ..event, in_text_field: false }, commands) is some(shortcut) {
      obey(shortcut)
    }
  }

  <div
    ...
    on.keydown={press(event)}
    on.keyup={key_came_up(event)}
    on.pointerdown={end_keystroke()}
    on.beforeinput={typing.note_text()}
    on.input={typing.begin()}
    on.change={typing.end()}
    on.focusin={focus_moved()}
  >
    children()
  </div>
}
