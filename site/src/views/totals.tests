import test_tabs { css }
import ../helpers { Totals, enter, headline, note_under_walls, open_road, totals, worked_road }
import ../rules/design { Design }
import ../rules/road { Road }
import ../rules/survey { Station, Survey }

with test_tabs

test "the totals are those worked out by hand" {
  tab = open_road(worked_road())
  expect totals(tab)
    == Totals { soil: "110.0 m³", needed: "237.5 m³", rock: "50.0 m³", loads: "33", walls: "1" }
  expect tab.is_visible("compacts to 190.0 m³") and tab.is_visible("in 4 hauls")
  expect headline(tab).outcome == "The embankments are 127.5 m³ of soil short."
}

test "the totals point to the sections only when there's a wall" {
  tab = open_road(worked_road())
  expect note_under_walls(tab) == "see the sections; none between stations"
  enter(tab, "Right slope at 60 m", "-99")
  expect note_under_walls(tab) == "none between stations"
}

test "the totals tell of a wall that's sketched between stations" {
  // The right edge is just in cut at 0 m, on ground that's too steep to fill. A few metres on, it's
  // above that ground, which the sketch shows as a wall.
  survey = Survey.of([
    Station { id: 1, distance: 0, ground: 102.3, left: 60, right: -100 },
    Station { id: 2, distance: 40, ground: 99, left: 30, right: -60 },
  ])
  tab = open_road(Road { survey, design: Design {}, held_height: 100 })
  expect tab.count(css("[data-surface=wall]")) > 0 and totals(tab).walls == "0"
  expect note_under_walls(tab) == "1 more between stations"
}
