// Everything that the technician has entered, as it's saved.
import json { Json }
import ./design { Design }
import ./survey { Station, Survey }
import ./volumes { RoadHeight }

// Without a `held_height`, the road follows the balance as the entries change.
pub data Road { survey: Survey, design: Design, held_height: RoadHeight? = none }

pub Road is Json

// Reads a road's file. Its stations are given new ids, since one that was edited by hand may
// repeat some.
pub fn read_road(text: Str) -> Road? {
  road = try json.try_decode<Road>(text)
  stations = road.survey.stations
  renumbered = List.filled_by(stations.size, id => Station { ..stations[id], id })
  survey = Survey.of(renumbered) catch _ { panic("a survey's own stations make a survey") }
  Road { ..road, survey }
}
