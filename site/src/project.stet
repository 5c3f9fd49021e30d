// The road that's being worked on, which is saved in the browser, and the plan that follows from
// it.
import storage
import extra/undo
import ./examples { Example }
import ./rules/design { Design }
import ./rules/fitting { fitted }
import ./rules/plan { best_height, plan_at }
import ./rules/road { Road, road_over }
import ./rules/survey { Distance, Station, Survey }
import ./rules/volumes { RoadHeight }
import ./typing

pub const road_key = "road"

var history = undo.History<Road>.new(max_steps: 200)

// Undo would erase another tab's work, so a change from there clears the history.
live saved =
  storage.slot(road_key, Example.spur_and_gully.road(), on.outside_change: forget_changes())

// The height under the pointer during a drag, which isn't saved until the drag ends.
var trial_height: RoadHeight? = none

// A key that's held down changes a number many times, and all of that is one step for Undo. It's
// recorded when the key is let go, since only then is it known whether the road has changed.
data HeldKey { key_name: Text, before: Road }
var held_key: HeldKey? = none
live has_key_changed_road = @held_key is some(held) and held.before != @current

// A run of steps on one station's distance, with no other change between them.
data Run { station_id: Int, before: Road }
var run_of_steps: Run? = none

pub live current = @saved.value
pub live best = best_height(@current.survey, @current.design)
pub live settled_height = @current.held_height else @best
pub live shown = plan_at(@current.survey, @current.design, @trial_height else @settled_height)
pub live is_following_balance = @current.held_height is none and @trial_height is none
pub live can_undo = @history.can_undo() or @has_key_changed_road
pub live can_redo = @history.can_redo() and not @has_key_changed_road

fn change<E>(make_change: fn(edit Road) fails E) {
  if typing.is_taking_back { return }
  var changed = copy @current
  if @held_key is not none {
    make_change(edit changed)
  } else {
    @history.change(edit changed, make_change)
  }

  show(changed)
}

pub fn press_key(key_name: Str) {
  if @held_key?.key_name == key_name { return }
  end_hold()
  @held_key = HeldKey { key_name, before: @current }
}

pub fn release_key(key_name: Str) {
  if @held_key?.key_name == key_name { end_hold() }
}

pub fn end_hold() {
  if @held_key is some(held) and held.before != @current { @history.record(held.before) }
  @held_key = none
}

fn forget_changes() {
  @held_key = none
  @run_of_steps = none
  @history.clear()
}

fn show(road: Road) {
  if road != @current { @run_of_steps = none }
  @trial_height = none
  @saved.set(road)
}

pub fn step_back() {
  end_hold()
  var earlier = copy @current
  if @history.undo(edit earlier) { show(earlier) }
}

pub fn step_forward() {
  end_hold()
  var later = copy @current
  if @history.redo(edit later) { show(later) }
}

pub fn open(road: Road) { change(it => it = copy road) }

// A slider that's let go where it began reports no change, so that height doesn't count as a trial.
pub fn try_height(height: RoadHeight) {
  @trial_height = if height == @settled_height { none } else { height }
}

pub fn end_trial() { @trial_height = none }

pub fn hold_height(height: RoadHeight) { change(it => it.held_height = height) }

pub fn follow_balance() { change(it => it.held_height = none) }

pub fn change_design(make_change: fn(edit Design)) { change(it => make_change(edit it.design)) }

pub fn fit_grades() { change(it => it = fitted(it)) }

// A height that was held on the old ground would mean nothing on the new.
pub fn replace_survey(survey: Survey) { open(road_over(survey, @current.design)) }

// This and the next three fail with a survey.Refusal, and then change nothing.
pub fn change_station(id: Int, make_change: fn(edit Station)) {
  var station = copy @current.survey.stations.first_where(it => it.id == id) else return
  make_change(edit station)
  change(it => it.set_survey(it.survey.changing(station)))
}

// Moving the first station rounds a held height. So each step of a key is taken from the road
// before its run, or the rounding would add up and move the road.
pub fn move_station(id: Int, distance: Distance) {
  is_step = @held_key is not none
  before = copy if is_step and @run_of_steps is some(run) and run.station_id == id {
    run.before
  } else {
    @current
  }

  station = before.survey.stations.first_where(it => it.id == id) else return
  var moved = copy before
  moved.set_survey(before.survey.changing(Station { ..station, distance }))
  open(moved)
  if is_step { @run_of_steps = Run { station_id: id, before } }
}

pub fn add_station() { change(it => it.set_survey(it.survey.extended())) }

pub fn remove_station(id: Int) { change(it => it.set_survey(it.survey.removing(id))) }
