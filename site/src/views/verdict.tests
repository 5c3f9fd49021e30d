import test_tabs { BrowserTab, css }
import ../examples { Example }
import ../helpers { enter, headline, held_at_100, open_road, road_a, totals, worked_road }
import ../rules/design { Design }
import ../rules/road { Road }
import ../rules/survey { Station, Survey }

with test_tabs

test "the totals point to the sections only when there's a wall" {
  tab = open_road(worked_road())
  expect tab.texts(css(".totals .note"))[4] == "see the sections"
  enter(tab, "Right slope at 60 m", "-99")
  expect tab.texts(css(".totals .note"))[4] == "checked at stations only"
}

test "a cut through bare rock isn't called soil to spare, or no work" {
  tab = open_road(Example.blank.road())
  enter(tab, "Depth to unusable rock at 0 m", "0")
  enter(tab, "Ground at 0 m", "101")
  enter(tab, "Road height (m)", "100")
  expect headline(tab)[2] == "Only rock is dug, and there's nothing to fill."
  expect totals(tab)[0] == "0.0 m³"
}

test "the totals don't vouch for the banks between stations" {
  // The right edge is just in cut at 0 m, on ground that's too steep to fill. A few metres on, it's
  // above that ground, which the sketch shows as a wall.
  survey = Survey.of([
    Station { id: 1, distance: 0, ground: 102.3, left: 60, right: -100 },
    Station { id: 2, distance: 40, ground: 99, left: 30, right: -60 },
  ])
  tab = open_road(Road { survey, design: Design {}, held_height: 100 })
  expect tab.count(css("[data-surface=wall]")) > 0 and totals(tab)[4] == "0"
  expect tab.texts(css(".totals .note"))[4] == "checked at stations only"
}

fn warnings(tab: BrowserTab) -> List<Text> { tab.texts(css(".wall-warning")) }

test "a wall between two stations is warned of, and changes no figure" {
  tab = open_road(held_at_100(road_a))
  expect totals(tab) == ["512.5 m³", "991.3 m³", "0.0 m³", "156", "0"]
  expect warnings(tab)
    == ["A wall is needed on the right, from 9.7 to 32.5 m. Survey a station there."]
  expect tab.texts(css(".totals .note"))[4] == "1 more between stations"
  enter(tab, "Road height (m)", "98")
  expect totals(tab)[4] == "0" and warnings(tab).is_empty()
}
