import test_tabs { css }
import ../helpers { headline, open_road, totals, worked_road }

with test_tabs

test "pasted stations replace the survey, once their mistakes are mended" {
  tab = open_road(worked_road())
  tab.click("Paste")
  tab.type("A line for each station", "0 301 0 0\n20 3O3 0 0")
  tab.click("Replace the stations")
  expect tab.has_text(css("dialog"), "Line 2: “3O3” isn't a height")
  tab.type("A line for each station", "0 301 0 0\n20 303 0 0")
  tab.click("Replace the stations")
  expect headline(tab)[..2] == ["Best balance", "301.91 m"]
    and tab.value("Ground at 20 m") == "303.00"
}

test "Cancel leaves the survey alone" {
  tab = open_road(worked_road())
  tab.click("Paste")
  tab.type("A line for each station", "0 301 0 0\n20 303 0 0")
  tab.click("Cancel")
  expect totals(tab)[0] == "110.0 m³" and tab.is_disabled("Undo")
}
