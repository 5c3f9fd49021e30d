import test_tabs { css }
import ../examples { Example }
import ../helpers {
  enter, grade_fields, headline, open_road, paste_box, paste_stations, ridge_road, totals,
  worked_road,
}

with test_tabs

test "pasted stations replace the survey, once their mistakes are mended" {
  tab = open_road(worked_road())
  paste_stations(tab, "0 301 0 0\n20 3O3 0 0")
  expect tab.has_text(css("dialog"), "Line 2: “3O3” isn't a height")
  tab.type(paste_box, "0 301 0 0\n20 303 0 0")
  tab.click("Replace the stations")
  expect headline(tab).standing == "Best balance"
    and headline(tab).height == "301.91 m"
    and tab.value("Ground at 20 m") == "303.00"
}

test "a paste whose headings contradict its columns is refused, and changes nothing" {
  tab = open_road(worked_road())
  paste_stations(tab, "Distance,Ground,RIGHT,Left\n0,100,20,-30\n20,101,20,-30")
  expect tab.has_text(css("dialog"), "“RIGHT” is over the wrong column.")
  tab.click("Cancel")
  expect totals(tab).soil == "110.0 m³" and tab.is_disabled("Undo")
}

test "Cancel leaves the survey alone" {
  tab = open_road(worked_road())
  tab.click("Paste")
  tab.type(paste_box, "0 301 0 0\n20 303 0 0")
  tab.click("Cancel")
  expect totals(tab).soil == "110.0 m³" and tab.is_disabled("Undo")
}

test "a paste replaces all breaks, and a new grade at its first station sets Grade" {
  tab = open_road(ridge_road())
  lines = ["0,100,30,-30,,5", "60,103,30,-30,1.5,-4", "100,101,30,-30"]
  paste_stations(tab, each(lines.join("\n"), lines.reversed().join("\n")))
  expect grade_fields(tab) == ["5.0", "-4.0", ""]
  expect [0, 60, 100].map(it => tab.value("Depth to unusable rock at {it} m")) == ["", "1.50", ""]
  tab.click("Undo")
  expect grade_fields(tab) == ["8.0", "", "", "-2.0", "", "6.0", "", ""]
}

test "a paste with no grades leaves Grade, and no break" {
  tab = open_road(ridge_road())
  paste_stations(tab, "0 100 0 0\n60 103 0 0\n100 101 0 0")
  expect grade_fields(tab) == ["8.0", "", ""]
}

test "the longest paste, with headings and zeros, can have two growing walls in every gap" {
  set_time_limit(120s)

  // At 99.90 m, each edge at every other station has a wall 0.03 m high, which grows both ways.
  lines = List.filled_by(200, at => {
    (ground, slope) = if at % 2 == 0 { ("101.900", "-90.00") } else { ("96.000", "-55.00") }
    "{at * 10}.00,{ground},{slope},{slope}"
  })

  tab = open_road(Example.blank.road())
  tab.click("Paste")
  tab.paste(paste_box, "Distance,Ground,Left,Right\n{lines.join("\n")}")
  tab.click("Replace the stations")
  enter(tab, "Road height (m)", "99.900")
  listed = tab.texts(css(".wall-warning"))
  expect listed.size == 398 and totals(tab).walls == "200"
  expect listed[397]
    == "A wall is needed on the right, from 1,980.0 to 1,986.4 m, up to 3.3 m high. Survey a station there."
}
