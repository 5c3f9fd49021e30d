import test_tabs
import ../helpers {
  long_road, open_road, rows_printed, rows_scrolled_past, table_rows, worked_road,
}
import ../rules/plan { best_height, plan_at }
import ../rules/road { Road }

with test_tabs

test "the quantities are those worked out by hand" {
  expect table_rows(open_road(worked_road()), ".quantities") == [
    "0 | 10.00 | 70.0 | 50.0 | 0.0 | 0.0 | +70.0",
    "20 | 30.00 | 0.0 | 0.0 | 150.0 | 187.5 | −117.5",
    "60 | 20.00 | 40.0 | 0.0 | 40.0 | 50.0 | −127.5",
  ]
}

fn listed(road: Road) -> List<Text> {
  plan = plan_at(road.survey, road.design, best_height(road.survey, road.design))
  List.filled_by(road.survey.stations.size, index => {
    row = row_at(plan, index)
    [row.station, row.length, row.soil, row.rock, row.fill, row.needed, row.total].join(" | ")
  })
}

test "scrolling reaches every station of the longest road" {
  set_time_limit(120s)
  tab = open_road(long_road(200))
  tab.resize(each(390, 1280), 800)
  expect rows_scrolled_past(tab, ".quantities", 800.0) == listed(long_road(200))
}

test "every station of the longest road is printed" {
  set_time_limit(120s)
  expect rows_printed(open_road(long_road(200)), ".quantities") == listed(long_road(200))
}
