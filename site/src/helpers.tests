import json
import random
import test_tabs { BrowserTab, css, open_blank_tab, wait }
import ./drawing/geometry { Point, point }
import ./examples { Example }
import ./rules/design { Design }
import ./rules/plan { Plan, best_height, plan_at }
import ./rules/road { Road }
import ./rules/survey {
  Distance, Grade, Ground, Hundredths, RockDepth, SideSlope, Station, Survey, Tenths,
}

// On level ground, a bank at 45° runs as far as it's high.
pub const square_banks = Design { width: 4, cut_angle: 45, fill_angle: 45 }

// With these the volumes and the loads are round numbers too.
pub const worked_design = Design { ..square_banks, shrink: 20, swell: 25, truck: 10 }

// A station whose ground is level from side to side.
pub fn level(distance: Distance, ground: Ground, rock: RockDepth? = none) -> Station {
  Station { id: distance.units, distance, ground, left: 0, right: 0, rock }
}

// Reading a paste or a file gives the stations new ids, so this is what can be compared.
pub fn without_ids(survey: Survey) -> List<Station> {
  survey.stations.map(it => Station { ..it, id: 0 })
}

// Plans the road as the page would, at its held height or else at its balance.
pub fn plan_of(road: Road) -> Plan {
  plan_at(road.survey, road.design, road.held_height else best_height(road.survey, road.design))
}

// A road whose figures are easy to work out by hand. It's level and 4 m wide, and its banks are at
// 45°. With the road at 100 m:
//
//   station  stands for  section                                soil  rock  fill  needed
//   0 m      10 m        2 m of cut, with rock 1 m down         70    50
//   20 m     30 m        1 m of fill                                        150   187.5
//   60 m     20 m        half cut, and half fill behind a wall  40          40    50
pub fn worked_road() -> Road {
  survey = Survey.of([
    Station { id: 1, distance: 0, ground: 102, left: 0, right: 0, rock: 1 },
    Station { id: 2, distance: 20, ground: 99, left: 0, right: 0 },
    Station { id: 3, distance: 60, ground: 100, left: 50, right: -100 },
  ])
  Road { survey, design: worked_design, held_height: 100 }
}

// A station's distance, ground, and left and right slopes.
pub type Reading = (Distance, Ground, SideSlope, SideSlope)

// The right edge is in cut at 0 m, on ground that's too steep to fill. Further on it's above that
// ground, which doesn't ease until 32.5 m.
pub const wall_in_the_gap: List<Reading> = [(0, 103, 60, -100), (40, 99, 30, -60)]

pub fn held_at_100(readings: [Reading], design: Design = Design {}) -> Road {
  stations = List.filled_by(readings.size, id => {
    (distance, ground, left, right) = readings[id]
    Station { id, distance, ground, left, right }
  })

  Road { survey: Survey.of(stations), design, held_height: 100 }
}

// A level road whose edges wander above and below ground that's often too steep for a bank.
pub fn steep_road(seed: u32, count: Size) -> Road {
  var chance = random.new(seed), readings = List<Reading>(), along = chance.below(1000)
  for _ in 0..count {
    ground = Hundredths.units(9700 + chance.below(121) * 5)
    readings.push(
      (Tenths.units(along), ground, chance.below(61) * 5 - 150, chance.below(301) - 150)
    )
    along += 1 + chance.below(min(19_000 / count, 400))
  }

  held_at_100(readings, Design { width: 4, cut_angle: 45 })
}

// A road at its balance, with a station every 10 m.
pub fn long_road(count: Size) -> Road {
  stations = List.filled_by(count, id => Station {
    id,
    distance: Distance(id * 10),
    ground: Ground(400 + id * id % 5),
    left: 30,
    right: -30 - id % 45,
    rock: if id % 17 == 0 { 1 } else { none },
  })

  Road { ..worked_road(), survey: Survey.of(stations), held_height: none }
}

// Its stations are 20 m apart. Its Grade is 8, with breaks to -2 at 60 m and to 6 at 100 m.
pub fn ridge_road() -> Road { Example.ridge.road() }

// The right bank at 100 m only just lands, a long way down the hill.
pub fn long_bank_road() -> Road {
  road = Example.spur_and_gully.road()
  Road { ..road, survey: road.survey.changing(Station { ..road.survey.stations[5], right: -67 }) }
}

pub type Break = (Distance, Grade)

// Returns the road with these breaks in place of its own.
pub fn with_breaks(road: Road, breaks: [Break]) -> Road {
  stations = road.survey.stations.map(station => Station {
    ..station,
    new_grade: breaks.first_where(it => it.0 == station.distance).map(it => it.1),
  })

  Road { ..road, survey: Survey.of(stations) }
}

pub fn breaks_of(road: Road) -> List<Break> {
  road.survey.stations.filter_map(it => it.new_grade.map(grade => (it.distance, grade)))
}

// Every station but the first is a break, and no leg rises by a whole number of millimetres.
pub fn zigzag_road() -> Road {
  readings: List<Reading> =
    List.filled_by(200, at => (Tenths.units(at * 99), Ground(100 + at / 10), 30, -30))
  breaks: List<Break> =
    List.filled_by(200, at => (readings[at].0, if at % 2 == 0 { 0.5 } else { 1.5 }))
  with_breaks(held_at_100(readings, Design { grade: 0.5 }), breaks[1..])
}

pub fn open_road(road: Road) -> BrowserTab {
  tab = open_blank_tab()
  tab.store(:local, "road", json.encode(road))
  tab.visit("/")
  tab
}

pub fn stored_road(tab: BrowserTab) -> Road {
  json.decode<Road>(tab.stored(:local, "road") else panic("the road is stored"))
}

// Each of the worked road's kinds of field, with something new to put in it. A field keeps the
// spelling that was typed, so these are spelled as Redo will write them.
pub const new_entries = [
  ("Road height (m)", "99.00"),
  ("Distance of the station at 20 m", "30.0"),
  ("Ground at 0 m", "103.00"),
  ("Left slope at 0 m", "10"),
  ("Right slope at 0 m", "-10"),
  ("Depth to unusable rock at 0 m", "0.50"),
  ("New grade at 60 m", "3.0"),
  ("Width", "6.0"),
  ("Grade", "2.0"),
  ("Steepest climb", "1.0"),
  ("Steepest descent", "9.0"),
  ("Cut bank", "50.0"),
  ("Fill bank", "40.0"),
  ("Longest bank", "1.5"),
  ("Shrinkage", "10"),
  ("Swell", "30"),
  ("Rock swell", "60"),
  ("Truck", "12.0"),
]

pub fn enter(tab: BrowserTab, field: Str, text: Str) {
  tab.type(field, text)
  tab.press_in(field, "enter")
}

pub const paste_box = "A line for each station"

// The dialog stays open if the text is refused.
pub fn paste_stations(tab: BrowserTab, text: Str) {
  tab.click("Paste")
  tab.type(paste_box, text)
  tab.click("Replace the stations")
}

pub fn choose_example(tab: BrowserTab, example: Str) {
  tab.click("Start from")
  tab.click(example)
}

// Reads Grade, and then the New grade of each station after the first.
pub fn grade_fields(tab: BrowserTab) -> List<Text> {
  [tab.value("Grade")] + List.filled_by(tab.count(css("[id^=distance-]")) - 1, row => {
    tab.value(css(".stations tr:nth-child({row + 2} of :has(input)) [aria-label^='New grade']"))
  })
}

pub data Totals { soil: Text, needed: Text, rock: Text, loads: Text, walls: Text }

pub fn totals(tab: BrowserTab) -> Totals {
  [soil, needed, rock, loads, walls] =
    tab.texts(css(".totals .amount")) else panic("the page shows five totals")
  Totals { soil, needed, rock, loads, walls }
}

pub fn note_under_walls(tab: BrowserTab) -> Text {
  [note] = tab.texts(css(".totals :has(.swatch.wall) > .note")) else panic("Walls has one note")
  note
}

// `standing` says whether the road is at its balance, and `outcome` how much soil is over or short.
pub data Headline { standing: Text, height: Text, outcome: Text }

pub fn headline(tab: BrowserTab) -> Headline {
  [standing, height, outcome] =
    tab.texts(css(".eyebrow, .verdict strong, .outcome")) else panic("the headline has three parts")
  Headline { standing, height, outcome }
}

// Reads back the corners of the one polygon or polyline that matches.
pub fn corners(tab: BrowserTab, selector: Str) -> List<Point> {
  text = tab.attribute(css(selector), "points") else panic("{selector} has no points")
  text.words().list().map(pair => {
    (x, y) = pair.utf8_lossy().cut(',')
    point(x.to_float() else panic("x is a number"), y?.to_float() else panic("y is a number"))
  })
}

// There are labels, each is wholly in its drawing, and there's a space between every two.
pub fn expect_clear_labels(tab: BrowserTab, drawing: Str, labels: Str) {
  frame = tab.bounding_box(css(drawing))
  boxes = tab.bounding_boxes(css("{drawing} {labels}")).sorted_by(box => box.x.to_int_clamped())
  expect boxes.size >= 2
  for index, box in boxes {
    expect frame.x <= box.x and box.x + box.width <= frame.x + frame.width
    if index > 0 {
      expect box.x - (boxes[index - 1].x + boxes[index - 1].width) >= 4.0
    }
  }
}

// Returns a polygon's area, in square pixels.
pub fn area_within(polygon: [Point]) -> F64 {
  var twice = 0.0
  for index, from in polygon {
    to = polygon[(index + 1) % polygon.size]
    twice += from.x * to.y - to.x * from.y
  }

  twice.abs() / 2.0
}

fn row_selector(sheet: Str) -> Text { "{sheet} tbody tr:not([aria-hidden])" }

// Returns a table's rows, each as its cells with a bar between them.
pub fn table_rows(tab: BrowserTab, sheet: Str) -> List<Text> {
  // A phone leaves out a column, so only the headings that show are counted.
  columns = tab.texts(css("{sheet} thead th")).size
  tab.texts(css("{row_selector(sheet)} > *")).chunks(columns).map(row => row.join(" | "))
}

// Scrolls down a table to its end, and returns the rows that came wholly into the window.
pub fn rows_scrolled_past(tab: BrowserTab, sheet: Str, window_height: F64) -> List<Text> {
  var seen = List<Text>()
  tab.hover(css("{sheet} h2"))
  loop {
    wait(100ms)
    boxes = tab.bounding_boxes(css(row_selector(sheet)))
    seen_before = seen.size
    for index, row in table_rows(tab, sheet) {
      is_in_window = 0.0 <= boxes[index].y <= window_height - boxes[index].height
      if is_in_window and not seen.has(row) { seen.push(row) }
    }

    if seen.size == seen_before and seen.size > 0 { return seen }
    tab.scroll_by(css("{sheet} table"), 0.0, window_height * 0.75)
  }
}

// Returns a table's rows as they're printed, leaving out any that its sheet would cut off.
pub fn rows_printed(tab: BrowserTab, sheet: Str) -> List<Text> {
  // This is about the width of A4 within its margins.
  tab.resize(700, 1000)
  tab.set_printing(true)
  frame = tab.bounding_box(css(sheet))
  within = tab.bounding_boxes(css(row_selector(sheet))).count(row => {
    row.y + row.height <= frame.y + frame.height and row.x + row.width <= frame.x + frame.width
  })

  table_rows(tab, sheet)[..within]
}
