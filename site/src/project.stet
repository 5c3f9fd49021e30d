// The road that's being worked on, the plan that follows from it, and the ways to edit it.
import ./changes
import ./rules/design { Design }
import ./rules/fitting { fitted }
import ./rules/plan { best_height, plan_at }
import ./rules/road { Road, road_over }
import ./rules/survey { Distance, Station, Survey }
import ./rules/volumes { RoadHeight }

pub live current = changes.latest
pub live best = best_height(@current.survey, @current.design)
pub live settled_height = @current.held_height else @best

pub live shown =
  plan_at(@current.survey, @current.design, changes.dragged_height else @settled_height)

pub live is_following_balance = @current.held_height is none and changes.dragged_height is none

pub fn open(road: Road) { changes.make(it => it = copy road) }

// A slider that's let go where it began reports no change, so that height counts as no drag.
pub fn try_height(height: RoadHeight) {
  if height == @settled_height { changes.end_drag() } else { changes.drag_to(height) }
}

pub fn hold_height(height: RoadHeight) { changes.make(it => it.held_height = height) }

pub fn follow_balance() { changes.make(it => it.held_height = none) }

pub fn change_design(make_change: fn(edit Design)) {
  changes.make(it => make_change(edit it.design))
}

pub fn fit_grades() { changes.make(it => it = fitted(it)) }

// A height that was held on the old ground would mean nothing on the new.
pub fn replace_survey(survey: Survey) { open(road_over(survey, @current.design)) }

// This and the next three fail with a survey.Refusal, and then change nothing.
pub fn change_station(id: Int, make_change: fn(edit Station)) {
  changes.make(road => edit_station(edit road, id, make_change))
}

pub fn move_station(id: Int, distance: Distance) {
  changes.make_move(id, road => edit_station(edit road, id, it => it.distance = distance))
}

pub fn add_station() { changes.make(it => it.set_survey(it.survey.extended())) }

pub fn remove_station(id: Int) { changes.make(it => it.set_survey(it.survey.removing(id))) }

fn edit_station(edit road: Road, id: Int, make_change: fn(edit Station)) {
  var station = copy road.survey.stations.first_where(it => it.id == id) else return
  make_change(edit station)
  road.set_survey(road.survey.changing(station))
}
