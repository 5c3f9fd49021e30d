import test_tabs { BrowserTab, css }
import ../helpers { enter, grade_fields, headline, open_road, ridge_road, totals, worked_road }

with test_tabs

fn distances(tab: BrowserTab) -> List<Text> {
  List.filled_by(tab.count(css("[id^=distance-]")), row => {
    tab.value(css(".stations tr:nth-child({row + 1} of :has(input)) [id^=distance-]"))
  })
}

test "each of a station's entries changes the totals" {
  tab = open_road(worked_road())
  enter(tab, "Ground at 20 m", "101")
  expect totals(tab).soil == "260.0 m³" and totals(tab).needed == "50.0 m³"
  enter(tab, "Left slope at 60 m", "0")
  expect totals(tab).soil == "220.0 m³" and totals(tab).needed == "50.0 m³"
  enter(tab, "Right slope at 60 m", "-50")
  expect totals(tab).needed == "50.0 m³" and totals(tab).walls == "0"
}

test "marking rock takes it out of the soil, and clearing the mark puts it back" {
  tab = open_road(worked_road())
  enter(tab, "Depth to unusable rock at 0 m", "0")
  expect totals(tab).soil == "40.0 m³" and totals(tab).needed == "237.5 m³"
  expect totals(tab).rock == "120.0 m³"
  enter(tab, "Depth to unusable rock at 0 m", "")
  expect totals(tab).soil == "160.0 m³" and totals(tab).needed == "237.5 m³"
  expect totals(tab).rock == "0.0 m³"
}

test "a station that's moved past another takes its place in the order" {
  tab = open_road(worked_road())
  enter(tab, "Distance of the station at 20 m", "75.5")
  expect distances(tab) == ["0.0", "60.0", "75.5"] and tab.value("Ground at 75.5 m") == "99.00"
}

test "a station can't be moved onto another" {
  tab = open_road(worked_road())
  enter(tab, "Distance of the station at 20 m", "60")
  expect tab.is_visible("There can't be two stations at 60.0 m.")
  expect distances(tab) == ["0.0", "20.0", "60.0"]
}

test "an entry that's out of range, or left blank, changes nothing" {
  tab = open_road(worked_road())
  before = totals(tab)
  for (field, text) in [
    ("Ground at 0 m", ""),
    ("Left slope at 0 m", "300"),
    ("Depth to unusable rock at 0 m", "-1"),
    ("Truck", "0"),
    ("Shrinkage", "100"),
  ] {
    enter(tab, field, text)
    tab.focus("Road height (m)")
    expect totals(tab) == before
  }

  expect tab.value("Truck") == "10.0" and tab.has_text(css("body"), "less than or equal to 50")
}

test "stations are added at the end, and removed until two are left" {
  tab = open_road(worked_road())
  tab.click("Add station")
  expect tab.is_focused("Distance of the station at 100 m")
  tab.click("Remove the station at 0 m")
  tab.click("Remove the station at 60 m")
  expect distances(tab) == ["20.0", "100.0"] and tab.is_disabled("Remove the station at 20 m")
}

test "a held road stays where it was when its first station goes" {
  tab = open_road(worked_road())
  enter(tab, "Grade", "-5")
  tab.click("Remove the station at 0 m")
  expect headline(tab).height == "99.00 m"
  expect tab.texts(css(".section h3 small")) == ["at ground level", "3.00 m cut at the centre"]
}

test "every station but the first takes a new grade, which can be cleared" {
  tab = open_road(ridge_road())
  expect grade_fields(tab) == ["8.0", "", "", "-2.0", "", "6.0", "", ""]
  expect tab.count("New grade at 0 m") == 0
  enter(tab, "New grade at 140 m", "-25")
  for text in ["25.1", "-25.1", "2.55"] {
    enter(tab, "New grade at 60 m", text)
    tab.focus("Road height (m)")
  }

  expect headline(tab).height == "99.99 m" and totals(tab).soil == "194.8 m³"
  expect totals(tab).needed == "192.4 m³" and totals(tab).rock == "0.0 m³"
  expect totals(tab).loads == "19"
  enter(tab, "New grade at 60 m", "")
  enter(tab, "New grade at 100 m", "")
  expect headline(tab).height == "97.78 m" and totals(tab).loads == "175"
}

test "a break that becomes the first station moves into Grade, and Undo moves it back" {
  tab = open_road(ridge_road())
  enter(tab, "Road height (m)", "100")
  for distance in [0, 20, 40] { tab.click("Remove the station at {distance} m") }
  expect headline(tab).height == "104.80 m" and grade_fields(tab) == ["-2.0", "", "6.0", "", ""]
  expect tab.count("New grade at 60 m") == 0
  tab.click("Undo")
  expect headline(tab).height == "103.20 m"
  expect grade_fields(tab) == ["8.0", "-2.0", "", "6.0", "", ""]
}

test "Add station copies no break" {
  tab = open_road(worked_road())
  enter(tab, "New grade at 60 m", "-2.5")
  tab.click("Add station")
  expect grade_fields(tab) == ["0.0", "", "-2.5", ""]
}

test "Fit grades balances afresh, and is one step for Undo however often it's pressed" {
  tab = open_road(ridge_road())
  for _ in 0..2 {
    tab.click("Fit grades")
    expect grade_fields(tab) == ["8.2", "", "", "-2.1", "", "5.8", "", ""]
    expect headline(tab).standing == "Best balance" and headline(tab).height == "99.93 m"
    expect totals(tab).loads == "22"
    expect tab.texts(css(".caution")) == ["A crest of 10.3 points at 60 m needs a vertical curve."]
  }

  tab.click("Undo")
  expect grade_fields(tab) == ["8.0", "", "", "-2.0", "", "6.0", "", ""] and tab.is_disabled("Undo")
}

test "Fit grades goes by a limit that was typed just before it" {
  tab = open_road(ridge_road())
  enter(tab, "Road height (m)", "101")
  tab.type("Steepest descent", "1")
  tab.click("Fit grades")
  expect grade_fields(tab) == ["6.5", "", "", "-1.0", "", "4.8", "", ""]
  expect headline(tab).height == "101.00 m"
  expect headline(tab).outcome == "The embankments are 460.1 m³ of soil short."
}
