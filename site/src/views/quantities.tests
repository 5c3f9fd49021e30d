import test_tabs { css }
import ../helpers {
  enter, long_road, open_road, plan_of, ridge_road, rows_printed, rows_scrolled_past, table_rows,
  worked_road, zigzag_road,
}
import ../rules/road { Road }

with test_tabs

test "the quantities are those worked out by hand" {
  expect table_rows(open_road(worked_road()), ".quantities") == [
    "0 | 100.00 | 0.0 | 10.00 | 70.0 | 50.0 | 0.0 | 0.0 | +70.0",
    "20 | 100.00 | 0.0 | 30.00 | 0.0 | 0.0 | 150.0 | 187.5 | −117.5",
    "60 | 100.00 |  | 20.00 | 40.0 | 0.0 | 40.0 | 50.0 | −127.5",
  ]
}

fn listed(road: Road) -> List<Text> {
  plan = plan_of(road)
  List.filled_by(road.survey.stations.size, index => {
    row = row_at(plan, index)
    [
      row.station,
      row.height,
      row.grade,
      row.length,
      row.soil,
      row.rock,
      row.fill,
      row.needed,
      row.total,
    ].join(" | ")
  })
}

test "scrolling reaches every station of the longest road" {
  set_time_limit(120s)
  tab = open_road(long_road(200))
  tab.resize(each(390, 1280), 800)
  expect rows_scrolled_past(tab, ".quantities", 800.0) == listed(long_road(200))
}

test "every station of the longest road is printed" {
  set_time_limit(120s)
  expect rows_printed(open_road(long_road(200)), ".quantities") == listed(long_road(200))
}

test "each station has its road height and its grade to the next, on the screen and on paper" {
  tab = open_road(ridge_road())
  enter(tab, "New grade at 140 m", "-25")
  rows = if each(false, true) {
    rows_printed(tab, ".quantities")
  } else {
    table_rows(tab, ".quantities")
  }

  expect rows.map(row => row.split_text(" | ").list()[..3].join(" | ")) == [
    "0 | 99.99 | 8.0",
    "20 | 101.59 | 8.0",
    "40 | 103.19 | 8.0",
    "60 | 104.79 | −2.0",
    "80 | 104.39 | −2.0",
    "100 | 103.99 | 6.0",
    "120 | 105.19 | 6.0",
    "140 | 106.39 | ",
  ]
}

test "a road with a break at each of 199 stations ends at the right height" {
  set_time_limit(120s)
  tab = open_road(zigzag_road())
  expect rows_printed(tab, ".quantities")[199].starts_with("1,970.1 | 119.65 |  | ")
  expect tab.texts(css(".road-height"))[199] == "Road height 119.65 m"
}
