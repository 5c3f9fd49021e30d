import test_tabs { css }
import ../examples { Example }
import ../helpers { enter, headline, open_road, totals, worked_road }
import ../rules/design { Design }
import ../rules/road { Road }
import ../rules/survey { Station, Survey }

with test_tabs

test "the totals point to the sections only when there's a wall" {
  tab = open_road(worked_road())
  expect tab.texts(css(".totals .note"))[4] == "see the sections"
  enter(tab, "Right slope at 60 m", "-99")
  expect tab.texts(css(".totals .note"))[4] == "checked at stations only"
}

test "a cut through bare rock isn't called soil to spare, or no work" {
  tab = open_road(Example.blank.road())
  enter(tab, "Depth to unusable rock at 0 m", "0")
  enter(tab, "Ground at 0 m", "101")
  enter(tab, "Road height (m)", "100")
  expect headline(tab)[2] == "Only rock is dug, and there's nothing to fill."
  expect totals(tab)[0] == "0.0 m³"
}

test "the totals don't vouch for the banks between stations" {
  // The right edge is just in cut at 0 m, on ground that's too steep to fill. A few metres on, it's
  // above that ground, which the sketch shows as a wall.
  survey = Survey.of([
    Station { id: 1, distance: 0, ground: 102.3, left: 60, right: -100 },
    Station { id: 2, distance: 40, ground: 99, left: 30, right: -60 },
  ])
  tab = open_road(Road { survey, design: Design {}, held_height: 100 })
  expect tab.count(css("[data-surface=wall]")) > 0 and totals(tab)[4] == "0"
  expect tab.texts(css(".totals .note"))[4] == "checked at stations only"
}
