import test_tabs { css }
import ../examples { Example }
import ../helpers { enter, headline, open_road, totals, worked_road }

with test_tabs

test "the totals say that every bank lands only when there's no wall" {
  tab = open_road(worked_road())
  expect tab.texts(css(".totals .note"))[4] == "see the sections"
  enter(tab, "Right slope at 60 m", "-99")
  expect tab.texts(css(".totals .note"))[4] == "every bank lands"
}

test "a cut through bare rock isn't called soil to spare, or no work" {
  tab = open_road(Example.blank.road())
  enter(tab, "Depth to unusable rock at 0 m", "0")
  enter(tab, "Ground at 0 m", "101")
  enter(tab, "Road height (m)", "100")
  expect headline(tab)[2] == "Only rock is dug, and there's nothing to fill."
  expect totals(tab)[0] == "0.0 m³"
}
