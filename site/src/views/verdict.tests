import test_tabs { open_tab }
import ../examples { Example }
import ../helpers { Headline, enter, headline, open_road, totals, worked_road }

with test_tabs

test "the first visit shows an example at its balance" {
  tab = open_tab("/")
  expect headline(tab).standing == "Best balance" and tab.is_disabled("Balance")
}

test "Balance finds the height, and a centimetre either way is worse" {
  tab = open_road(worked_road())
  tab.click("Balance")
  expect headline(tab) == Headline {
    standing: "Best balance",
    height: "99.65 m",
    outcome: "The digging leaves 1.3 m³ of soil to spare.",
  }

  enter(tab, "Road height (m)", "99.66")
  expect headline(tab) == Headline {
    standing: "Held 0.01 m above the balance",
    height: "99.66 m",
    outcome: "The embankments are 2.4 m³ of soil short.",
  }

  enter(tab, "Road height (m)", "99.64")
  expect headline(tab) == Headline {
    standing: "Held 0.01 m below the balance",
    height: "99.64 m",
    outcome: "The digging leaves 4.8 m³ of soil to spare.",
  }
}

test "a road that's held at its balance stays there when the balance moves" {
  tab = open_tab("/")
  for height in ["412.10", "412.04"] { enter(tab, "Road height (m)", height) }
  expect headline(tab).standing == "Held at the balance" and totals(tab).loads == "122"
  expect tab.is_enabled("Balance")
  enter(tab, "Shrinkage", "20")
  expect headline(tab).standing == "Held 0.04 m above the balance" and totals(tab).loads == "129"
  expect headline(tab).outcome == "The embankments are 42.6 m³ of soil short."
}

test "a cut through bare rock isn't called soil to spare, or no work" {
  tab = open_road(Example.blank.road())
  enter(tab, "Depth to unusable rock at 0 m", "0")
  enter(tab, "Ground at 0 m", "101")
  enter(tab, "Road height (m)", "100")
  expect headline(tab).outcome == "Only rock is dug, and there's nothing to fill."
  expect totals(tab).soil == "0.0 m³"
}
