import test_tabs { BrowserTab, css }
import ../helpers { Totals, enter, headline, open_road, totals, worked_road }

with test_tabs

test "each of the design's fields changes its own part of the totals" {
  set_time_limit(120s)
  (field, text, soil, needed, rock, loads, walls) = each(
    ("Width", "6", "180.0 m³", "375.0 m³", "70.0 m³", "46", "1"),
    ("Grade", "-5", "615.0 m³", "0.0 m³", "50.0 m³", "85", "0"),
    ("Cut bank", "26.5", "120.1 m³", "237.5 m³", "60.0 m³", "36", "2"),
    ("Fill bank", "63.4", "110.0 m³", "269.0 m³", "50.0 m³", "37", "0"),
    ("Longest bank", "1", "60.0 m³", "237.5 m³", "40.0 m³", "33", "4"),
    ("Shrinkage", "0", "110.0 m³", "190.0 m³", "50.0 m³", "26", "1"),
    ("Swell", "0", "110.0 m³", "237.5 m³", "50.0 m³", "25", "1"),
    ("Rock swell", "100", "110.0 m³", "237.5 m³", "50.0 m³", "36", "1"),
    ("Truck", "20", "110.0 m³", "237.5 m³", "50.0 m³", "18", "1"),
  )
  tab = open_road(worked_road())
  enter(tab, field, text)
  expect totals(tab) == Totals { soil, needed, rock, loads, walls }
}

test "the road follows the balance as the entries change, unless its height is held" {
  tab = open_road(worked_road())
  enter(tab, "Shrinkage", "50")
  expect headline(tab).height == "100.00 m"
  tab.click("Balance")
  enter(tab, "Shrinkage", "20")
  expect headline(tab).standing == "Best balance" and headline(tab).height == "99.65 m"
}

fn hint_under(tab: BrowserTab, field: Str) -> List<Text> {
  tab.texts(css(".fields label:has([aria-label='{field}']) small"))
}

test "each bank's angle is also given as a ratio and a percentage" {
  tab = open_road(worked_road())
  enter(tab, "Fill bank", "33.7")
  expect hint_under(tab, "Cut bank") == ["1.00 : 1, or 100.0%"]
  expect hint_under(tab, "Fill bank") == ["1.50 : 1, or 66.7%"]
}

test "a blank rock swell follows the soil's, and says so" {
  tab = open_road(worked_road())
  expect tab.value("Rock swell") == "" and tab.is_visible("blank follows the soil's swell")
  enter(tab, "Swell", "100")
  expect tab.texts(css(".hauls tr:has(.swatch.rock) td:last-child")) == ["10"]
}

test "a rock swell is a whole number from 0 to 100" {
  tab = open_road(worked_road())
  enter(tab, "Rock swell", "100")
  for text in ["101", "-1", "60.5"] {
    enter(tab, "Rock swell", text)
    expect totals(tab).loads == "36"
  }
}

test "a limit on the grade is from 0 to 25, in tenths" {
  tab = open_road(worked_road())
  field = each("Steepest climb", "Steepest descent")
  for text in ["25.1", "-0.1", "2.55"] {
    enter(tab, field, text)
    expect tab.is_disabled("Undo")
  }

  enter(tab, field, "0")
  expect tab.is_enabled("Undo")
}

test "a longest bank is blank, or from 1 to 100 in tenths" {
  tab = open_road(worked_road())
  before = totals(tab)
  for text in ["0.9", "100.1", "1.55"] {
    enter(tab, "Longest bank", text)
    expect tab.is_disabled("Undo") and totals(tab) == before
  }

  enter(tab, "Longest bank", "100")
  expect tab.is_enabled("Undo") and totals(tab) == before
  enter(tab, "Longest bank", "1")
  expect totals(tab) != before
  enter(tab, "Longest bank", "")
  expect totals(tab) == before
}
