import json
import test_tabs { BrowserTab, css, open_blank_tab }
import ./drawing/geometry { Point, point }
import ./rules/design { Design }
import ./rules/road { Road }
import ./rules/survey { Station, Survey }

// A road whose figures are easy to work out by hand. It's level and 4 m wide, and its banks are at
// 45°. With the road at 100 m:
//
//   station  stands for  section                                soil  rock  fill  needed
//   0 m      10 m        2 m of cut, with rock 1 m down         70    50
//   20 m     30 m        1 m of fill                                        150   187.5
//   60 m     20 m        half cut, and half fill behind a wall  40          40    50
pub fn worked_road() -> Road {
  survey = Survey.of([
    Station { id: 1, distance: 0, ground: 102, left: 0, right: 0, rock: 1 },
    Station { id: 2, distance: 20, ground: 99, left: 0, right: 0 },
    Station { id: 3, distance: 60, ground: 100, left: 50, right: -100 },
  ])
  design = Design { width: 4, cut_angle: 45, fill_angle: 45, shrink: 20, swell: 25, truck: 10 }
  Road { survey, design, held_height: 100 }
}

pub fn open_road(road: Road) -> BrowserTab {
  tab = open_blank_tab()
  tab.store(:local, "road", json.encode(road))
  tab.visit("/")
  tab
}

pub fn enter(tab: BrowserTab, field: Str, text: Str) {
  tab.type(field, text)
  tab.press_in(field, "enter")
}

// These are the soil dug, the soil needed, the rock, the truckloads and the walls.
pub fn totals(tab: BrowserTab) -> List<Text> { tab.texts(css(".totals .amount")) }

pub fn headline(tab: BrowserTab) -> List<Text> {
  tab.texts(css(".eyebrow, .verdict strong, .outcome"))
}

// Reads back the corners of the one polygon or polyline that matches.
pub fn corners(tab: BrowserTab, selector: Str) -> List<Point> {
  text = tab.attribute(css(selector), "points") else panic("{selector} has no points")
  text.words().list().map(pair => {
    (x, y) = pair.utf8_lossy().cut(',')
    point(x.to_float() else panic("x is a number"), y?.to_float() else panic("y is a number"))
  })
}

// Returns a polygon's area, in square pixels.
pub fn area_within(polygon: [Point]) -> F64 {
  var twice = 0.0
  for index, from in polygon {
    to = polygon[(index + 1) % polygon.size]
    twice += from.x * to.y - to.x * from.y
  }

  twice.abs() / 2.0
}

// Returns a table's rows, each as its cells with a bar between them.
pub fn table_rows(tab: BrowserTab, selector: Str) -> List<Text> {
  columns = tab.count(css("{selector} thead th"))
  tab.texts(css("{selector} tbody tr:not([aria-hidden]) > *"))
    .chunks(columns)
    .map(row => row.join(" | "))
}
