import test_tabs { BrowserTab, css }
import ../examples { Example }
import ../helpers {
  Break, Reading, Totals, enter, headline, held_at_100, note_under_walls, open_road, ridge_road,
  square_banks, totals, wall_in_the_gap, with_breaks, zigzag_road,
}
import ../rules/design { Design }
import ../rules/road { Road }
import ../rules/survey { Distance }
import ../rules/volumes { RoadHeight }

with test_tabs

fn wall_warnings(tab: BrowserTab) -> List<Text> { tab.texts(css(".wall-warning")) }

test "a wall between two stations is warned of, and changes no figure" {
  tab = open_road(held_at_100(wall_in_the_gap))
  expect totals(tab)
    == Totals { soil: "512.5 m³", needed: "991.3 m³", rock: "0.0 m³", loads: "156", walls: "0" }
  expect wall_warnings(tab)
    == ["A wall is needed on the right, from 9.7 to 32.5 m. Survey a station there."]
  expect note_under_walls(tab) == "1 more between stations"
  enter(tab, "Road height (m)", "98")
  expect totals(tab).walls == "0" and wall_warnings(tab).is_empty()
}

test "a wall that runs from one station to the next is theirs, and isn't warned of" {
  tab = open_road(held_at_100([(0, 101, 45, -80), (40, 99, 30, -100)]))
  expect totals(tab).walls == "2" and wall_warnings(tab).is_empty()
}

test "a stretch that takes in a station is that station's wall, and is warned of only where it grows" {
  tab = open_road(held_at_100([wall_in_the_gap[0], (40, 99, 30, -100)]))
  expect totals(tab).walls == "1" and wall_warnings(tab).is_empty()

  // This wall is 0.80 m high at 20 m. It dwindles to nothing at 9.7 m, and is 1.77 m high at 32.5
  // m.
  other = open_road(held_at_100(wall_in_the_gap + [(20, 101, 45, -80)]))
  expect totals(other).walls == "1"
    and wall_warnings(other) == [
      "A wall is needed on the right, from 20.0 to 32.5 m, up to 1.8 m high. Survey a station there.",
    ]
}

// At 99.90 m its right edge is 0.03 m above ground that's too steep to fill. The ground falls away
// from the road for 25.7 m before it eases.
const kerb_road: List<Reading> = [(0, 101.9, 30, -90), (40, 96, 30, -55)]

fn open_held(readings: [Reading], height: RoadHeight, design: Design = Design {}) -> BrowserTab {
  open_road(Road { ..held_at_100(readings, design), held_height: height })
}

test "a station's low wall that grows high beside it is warned of, and changes no figure" {
  tab = open_held(kerb_road, 99.9)
  warning =
    "A wall is needed on the right, from 0.0 to 25.7 m, up to 3.3 m high. Survey a station there."
  expect wall_warnings(tab) == [warning]
  expect tab.texts(css(".needs-wall")) == ["Right: needs a wall, 0.03 m high"]
  expect totals(tab).needed == "3,037.0 m³" and totals(tab).loads == "476"
  expect totals(tab).walls == "1"
  expect note_under_walls(tab) == "see the sections; 1 more between stations"
  enter(tab, "Longest bank", "5")
  expect wall_warnings(tab) == [warning]
}

test "a station's wall that grows back toward the station before it is warned of" {
  expect wall_warnings(open_held([(0, 96, -55, 30), (40, 101.9, -90, 30)], 99.9)) == [
    "A wall is needed on the left, from 14.3 to 40.0 m, up to 3.3 m high. Survey a station there.",
  ]
}

test "a station near the wall's high end takes the place of its warning" {
  tab = open_held(kerb_road + [(24, 98.36, 30, -69)], 99.9)
  expect tab.texts(css(".needs-wall"))
    == ["Right: needs a wall, 0.03 m high", "Right: needs a wall, 3.09 m high"]
  expect wall_warnings(tab).is_empty()
}

test "a station's wall may grow by just half a metre without a warning" {
  tab = open_held([(0, 100, 120, 0), (20, 101.8, 80, 0)], 101, square_banks)
  expect tab.texts(css(".needs-wall")) == ["Left: needs a wall, 1.40 m high"]
  expect wall_warnings(tab).is_empty()
  enter(tab, "Ground at 20 m", "101.82")
  expect wall_warnings(tab) == [
    "A wall is needed on the left, from 0.0 to 10.0 m, up to 1.9 m high. Survey a station there.",
  ]
}

test "a cut's wall between two stations is warned of" {
  tab = open_road(held_at_100([(0, 97, 120, 0), (40, 102, 80, 0)], Design { cut_angle: 45 }))
  expect totals(tab).walls == "0"
  expect wall_warnings(tab)
    == ["A wall is needed on the left, from 2.9 to 20.0 m. Survey a station there."]
}

test "warnings go along the road with left before right, on the screen and on paper" {
  // After 1,040 m both sides are the right side of `wall_in_the_gap`, backward. The last station
  // has its own wall.
  tab = open_road(held_at_100([
    (1000, 103, -80, -100),
    (1040, 99, -60, -60),
    (1080, 103, -100, -100),
    (1100, 103, 150, 0),
  ]))
  if each(false, true) { tab.set_printing(true) }
  expect wall_warnings(tab) == [
    "A wall is needed on the right, from 1,009.7 to 1,032.5 m. Survey a station there.",
    "A wall is needed on the left, from 1,013.5 to 1,025.0 m. Survey a station there.",
    "A wall is needed on the left, from 1,047.5 to 1,070.3 m. Survey a station there.",
    "A wall is needed on the right, from 1,047.5 to 1,070.3 m. Survey a station there.",
  ]
  expect totals(tab).walls == "1"
  expect note_under_walls(tab) == "see the sections; 4 more between stations"
}

test "a long bank is pointed out, and is still counted in full and not as a wall" {
  tab = open_road(Example.spur_and_gully.road())
  expect tab.count(css(".long-banks")) == 0 and wall_warnings(tab).is_empty()
  enter(tab, "Right slope at 100 m", "-67")
  expect headline(tab).height == "409.78 m" and totals(tab).loads == "480"
  expect totals(tab).walls == "0"

  // The edge is 0.987 m above the ground, and the bank gains 5 mm on it in a metre.
  expect tab.texts(css(".long-banks")) == [
    "1 bank at a station runs over 15 m. It's on the right at 100 m, and runs 197.40 m out from the road's edge.",
  ]
}

test "the totals count the long cuts and fills that the sections do, and name the first longest" {
  // At 45° on level ground a bank runs as far as it's high. Just 15 m isn't over, and a wall isn't
  // a bank.
  readings: List<Reading> = [(0, 115, 0, 0), (20, 84.99, 0, -150), (40, 120, 0, 0), (60, 80, 0, 0)]
  tab = open_road(held_at_100(readings, Design { cut_angle: 45, fill_angle: 45 }))
  if each(false, true) { tab.set_printing(true) }
  expect tab.texts(css(".long-banks")) == [
    "5 banks at stations run over 15 m. The longest is on the left at 40 m, and runs 20.00 m out from the road's edge.",
  ]
  expect tab.count(css(".stake.long")) == 5
}

test "the longest road can have two warnings between every two stations, and prints them all" {
  set_time_limit(120s)
  readings = List.filled_by(200, at => {
    (_, ground, _, slope) = wall_in_the_gap[at % 2]
    (Distance(at * 10), ground, slope, slope)
  })

  tab = open_road(held_at_100(readings))
  tab.set_printing(true)
  listed = wall_warnings(tab)
  expect listed.size == 398 and note_under_walls(tab) == "398 more between stations"
  expect listed[397]
    == "A wall is needed on the right, from 1,982.4 to 1,988.1 m. Survey a station there."
}

test "sharp breaks and steep legs are warned of in order, in print too, and change no figure" {
  tab = open_road(with_breaks(ridge_road(), [(60, -2), (100, 6), (140, -25)]))
  expect tab.count(css(".caution")) == 0
  enter(tab, "New grade at 60 m", "-2.1")
  enter(tab, "New grade at 100 m", "8")
  before = (headline(tab), totals(tab))
  enter(tab, "Steepest climb", "8")
  enter(tab, "Steepest descent", "2")
  expect (headline(tab), totals(tab)) == before
  if each(false, true) { tab.set_printing(true) }
  expect tab.texts(css(".caution")) == [
    "A crest of 10.1 points at 60 m needs a vertical curve.",
    "The leg from 60 to 100 m is too steep, at −2.1%. The limit for a descent is 2.0%.",
    "A sag of 10.1 points at 100 m needs a vertical curve.",
  ]
}

test "a road with no break is one leg, which can be too steep" {
  tab = open_road(with_breaks(ridge_road(), []))
  enter(tab, "Steepest climb", "7.9")
  expect tab.texts(css(".grade-warning"))
    == ["The leg from 0 to 140 m is too steep, at 8.0%. The limit for a climb is 7.9%."]
}

test "a break moves a wall's warning, and gets its own" {
  road = held_at_100([(0, 98, 0, 0), (20, 103, 60, -100), (60, 97, 30, -60)], Design { grade: 10 })
  tab = open_road(Road { ..road, held_height: 98 })
  expect tab.texts(css(".wall-warning, .grade-warning"))
    == ["A wall is needed on the right, from 23.3 to 52.5 m. Survey a station there."]
  enter(tab, "New grade at 20 m", "-5")
  expect totals(tab).loads == "156" and totals(tab).walls == "0"
  expect tab.texts(css(".wall-warning, .grade-warning")) == [
    "A wall is needed on the right, from 29.7 to 52.5 m. Survey a station there.",
    "A crest of 15 points at 20 m needs a vertical curve.",
  ]
}

test "every leg and break of the longest road can have a warning, and one fit clears them all" {
  set_time_limit(120s)
  road = Road {
    ..zigzag_road(),
    design: Design { grade: 25, steepest_climb: 5, steepest_descent: 5 },
  }

  breaks: List<Break> =
    road.survey.stations[1..].map(it => (it.distance, if it.id % 2 == 0 { 25 } else { -25 }))
  tab = open_road(with_breaks(road, breaks))
  listed = tab.texts(css(".grade-warning"))
  expect listed.size == 199 + 198
  expect listed[395] == "A sag of 50 points at 1,960.2 m needs a vertical curve."
  tab.click("Fit grades")
  expect tab.count(css(".grade-warning")) == 0 and tab.count(css(".break")) == 199
}

test "a limit turns a long bank into a wall, and leaves the warning beside it as it was" {
  road = held_at_100([(0, 98, 0, 0), (20, 103, 60, -100), (60, 97, 30, -60)], Design { grade: 10 })
  tab = open_road(Road { ..with_breaks(road, [(20, -5)]), held_height: 98 })
  warning = "A wall is needed on the right, from 29.7 to 52.5 m. Survey a station there."
  enter(tab, "Longest bank", "31.4")
  expect totals(tab).needed == "991.3 m³" and totals(tab).walls == "0"
  expect wall_warnings(tab) == [warning]
  expect tab.has_text(css(".long-banks"), "runs 31.33 m out")
  enter(tab, "Longest bank", "31.3")
  expect totals(tab).needed == "125.1 m³" and totals(tab).walls == "1"
  expect wall_warnings(tab) == [warning]
  expect tab.count(css(".long, .long-banks")) == 0
  expect tab.texts(css(".section:nth-child(3) .needs-wall"))
    == ["Right: needs a wall, 2.35 m high. The bank would have run 31.33 m from the road's edge."]
}
