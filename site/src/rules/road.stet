// Everything that the technician has entered, as it's saved.
import json { Json }
import ./design { Design }
import ./survey { Hundredths, Station, Survey }
import ./volumes { RoadHeight }

// Without a `held_height`, the road follows the balance as the entries change.
pub data Road { survey: Survey, design: Design, held_height: RoadHeight? = none }

pub Road is Json

// A held height is at the first station. If that station moves or goes, the height is carried along
// the grade, so that the road stays where it was.
pub fn Road.set_survey(edit self, take survey: Survey) {
  if @held_height is some(height) {
    run = survey.first().distance - @survey.first().distance
    climb = Hundredths.units(run.units * @design.grade.units).div(100, :half_up)
    @held_height = (height + climb).clamp(-1100, 5600)
  }

  @survey = survey
}

// Reads a road's file. Its stations are given new ids, since one that was edited by hand may
// repeat some.
pub fn read_road(text: Str) -> Road? {
  road = try json.try_decode<Road>(text)
  stations = road.survey.stations
  renumbered = List.filled_by(stations.size, id => Station { ..stations[id], id })
  survey = Survey.of(renumbered) catch _ { panic("a survey's own stations make a survey") }
  Road { ..road, survey }
}
