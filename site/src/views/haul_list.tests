import csv
import test_tabs { css }
import ../examples { Example }
import ../helpers {
  enter, headline, level, long_road, open_road, plan_of, rows_printed, rows_scrolled_past,
  square_banks, table_rows, totals, worked_road,
}
import ../rules/design { Design }
import ../rules/road { Road }
import ../rules/survey { Station, Survey }

with test_tabs

test "the hauls are those worked out by hand" {
  tab = open_road(worked_road())
  expect table_rows(tab, ".hauls") == [
    "1 | Soil | Station 0 m | Station 20 m | 20 | 70.0 | 9",
    "2 | Rock | Station 0 m | Spoil tip | off site | 50.0 | 7",
    "3 | Soil | Borrow pit | Station 20 m | off site | 117.5 | 15",
    "4 | Soil | Borrow pit | Station 60 m | off site | 10.0 | 2",
  ]
  expect tab.texts(css(".pushed"))[0].starts_with("40.0 m³ needs no truck")
}

test "with soil to spare, the nearest goes to the fill and the rest to the tip" {
  // At 99.5 m the cuts are 80.0 and 87.5 m³, and the fills need 84.4 and 28.2 m³.
  tab = open_road(worked_road())
  enter(tab, "Road height (m)", "99.5")
  expect table_rows(tab, ".hauls") == [
    "1 | Soil | Station 0 m | Station 20 m | 20 | 80.0 | 10",
    "2 | Soil | Station 60 m | Station 20 m | 40 | 4.4 | 1",
    "3 | Rock | Station 0 m | Spoil tip | off site | 82.5 | 11",
    "4 | Soil | Station 60 m | Spoil tip | off site | 54.9 | 7",
  ]
}

test "a road on level ground has no hauls, and says so" {
  tab = open_road(Example.blank.road())
  expect tab.is_visible("Nothing has to go by truck.") and tab.count(css(".pushed")) == 0
  expect tab.is_visible("There's nothing to dig or to fill.")
}

test "the download has the hauls that were worked out by hand" {
  tab = open_road(worked_road())
  tab.click("Download CSV")
  expect csv.rows(tab.downloads()[0].text(), ',')[1..].map(row => row.join(" | ")) == [
    "1 | Soil | Station 0 m | Station 20 m | 20.0 | 70.0 | 9",
    "2 | Rock | Station 0 m | Spoil tip |  | 50.0 | 7",
    "3 | Soil | Borrow pit | Station 20 m |  | 117.5 | 15",
    "4 | Soil | Borrow pit | Station 60 m |  | 10.0 | 2",
  ]
}

test "a road that balances exactly says so, and downloads its one haul under the headings" {
  survey = Survey.of([level(0, 101), level(20, 99)])
  tab = open_road(Road { survey, design: Design { ..square_banks, shrink: 0 } })
  expect headline(tab).height == "100.00 m"
  expect headline(tab).outcome == "The digging supplies the embankments exactly."
  tab.click("Download CSV")
  expect tab.downloads()[0].text().lines() == [
    "Haul,Material,From,To,Distance (m),Volume in the ground (m3),Truckloads",
    "1,Soil,Station 0 m,Station 20 m,20.0,50.0,8",
  ]
}

test "sorting the hauls by their loads leaves the download in order" {
  tab = open_road(Example.spur_and_gully.road())
  tab.click(css(".hauls th button", showing: "Loads"))
  expect tab.texts(css(".haul-number")).join(" ") == "1 11 2 4 10 7 8 9 3 6 5"
  tab.click("Download CSV")
  expect csv.rows(tab.downloads()[0].text(), ',')[1..].map(row => row[0]).join(" ")
    == "1 2 3 4 5 6 7 8 9 10 11"
}

// Returns the rows that a road's list should have. A phone has no room for the distance.
fn listed(road: Road, has_distance: Bool = true) -> List<Text> {
  plan = plan_of(road)
  plan.jobs.map(job => {
    row = haul_row(plan, job)
    distance = row.distance.map(metres => figures.brief(metres)) else "off site"
    var cells: List<Text> = ["{row.number}", row.material.label, row.from, row.to]
    if has_distance { cells.push(distance) }
    (cells + [figures.volume(job.haul.volume), "{job.loads}"]).join(" | ")
  })
}

test "scrolling reaches every haul of the longest road" {
  set_time_limit(120s)
  width = each(390, 1280)
  tab = open_road(long_road(200))
  tab.resize(width, 800)
  expect rows_scrolled_past(tab, ".hauls", 800.0)
    == listed(long_road(200), has_distance: width > 390)
}

test "every haul of the longest road is printed and downloaded" {
  set_time_limit(120s)
  tab = open_road(long_road(200))
  hauls = listed(long_road(200))
  expect hauls.size > 200
  tab.click("Download CSV")
  expect csv.rows(tab.downloads()[0].text(), ',').size == 1 + hauls.size
  expect rows_printed(tab, ".hauls") == hauls
}

test "thousands of loads are listed, downloaded and added up in full" {
  // These are 70, 50, 117.5 and 10 m³ on a road that's 30 times as long, at 0.4 m³ to a load.
  road = worked_road()
  survey = Survey.of(road.survey.stations.map(it => Station { ..it, distance: it.distance * 30 }))
  tab = open_road(Road { ..road, survey, design: Design { ..road.design, truck: 0.5 } })
  expect tab.texts(css(".hauls td:last-child")) == ["5,250", "3,750", "8,813", "750"]
  expect totals(tab).loads == "18,563"
  tab.click("Download CSV")
  expect csv.rows(tab.downloads()[0].text(), ',')[1..].map(row => row[5..].join(" | "))
    == ["2100.0 | 5250", "1500.0 | 3750", "3525.0 | 8813", "300.0 | 750"]
}

test "rock's own swell gives its loads in the list, the total, the sketch and the download" {
  set_time_limit(120s)
  tab = open_road(Example.spur_and_gully.road())
  for (swell, first, second, total) in [
    ("60", 16, 11, 129), ("0", 10, 7, 119), ("100", 19, 13, 134), ("", 12, 8, 122),
  ] {
    enter(tab, "Rock swell", swell)
    expected: List<Text> = ["76.0 | {first}", "50.8 | {second}"]
    rock_rows = table_rows(tab, ".hauls").filter(row => row.contains("Rock"))
    expect rock_rows.map(row => Text(row.cut_text("off site | ").1 else "")) == expected
    expect totals(tab).loads == "{total}" and headline(tab).height == "412.04 m"
    tab.hover(css(".hauls tbody tr", showing: "76.0"))
    expect tab.texts(css("figcaption"))[0].ends_with("76.0 m³ in {first} loads")
    tab.click("Download CSV")
    rows = csv.rows(tab.downloads().last()?.text() else "", ',')
    expect rows.filter(row => row[1] == "Rock").map(row => row[5..].join(" | ")) == expected
  }
}

test "the list says which swell each haul has, on paper too" {
  tab = open_road(worked_road())
  expect tab.has_text(css(".hauls .hint"), "swells by 25%, and")
  enter(tab, "Rock swell", "60")
  tab.set_printing(true)
  expect tab.has_text(css(".hauls .hint"), "swells by 25% if it's soil or 60% if it's rock, and")
  expect tab.is_visible("Rock swell") and tab.value("Rock swell") == "60"
}
