// Everything that the technician has entered, as it's saved.
import json { Json }
import ./design { Design }
import ./grades { height_after, rise_at }
import ./survey { Station, Survey }
import ./volumes { RoadHeight, max_height, min_height }

// Without a `held_height`, the road follows the balance as the entries change. The first station is
// never a break, since the design has its grade.
pub data Road { survey: Survey, design: Design, held_height: RoadHeight? = none }
  where survey.first().new_grade is none

pub Road is Json

// If the first station is a break, its grade starts the road, and it stops being one.
pub fn road_over(survey: Survey, design: Design) -> Road {
  Road {
    survey: survey.with_new_grade(0, none),
    design: Design { ..design, grade: survey.first().new_grade else design.grade },
  }
}

// A held height is at the first station. If the start changes, it becomes the old road's height
// there, so that the road stays where it was.
pub fn Road.set_survey(edit self, survey: Survey) {
  rise = rise_at(@survey, @design, survey.first().distance)
  held_height: RoadHeight? =
    @held_height.map(height => height_after(height, rise).clamp(min_height, max_height))
  self = Road { ..road_over(survey, @design), held_height }
}

// Reads a road's file. Its stations are given new ids, since one that was edited by hand may
// repeat some.
pub fn read_road(text: Str) -> Road? {
  road = try json.try_decode<Road>(text)
  stations = road.survey.stations
  renumbered = List.filled_by(stations.size, id => Station { ..stations[id], id })
  survey = Survey.of(renumbered) catch _ { panic("a survey's own stations make a survey") }
  Road { ..road, survey }
}
