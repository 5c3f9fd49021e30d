import json
import test_tabs { css, open_blank_tab, open_tab, wait }
import ./helpers {
  Headline, choose_example, enter, expect_clear_labels, headline, held_at_100, long_road, open_road,
  paste_stations, totals,
}
import ./rules/design { Design }
import ./rules/road { Road }
import ./rules/survey { SideSlope, Station, Survey, Tenths }

with test_tabs

test "the example in README.md runs as it's shown" {
  tab = open_tab("/")
  choose_example(tab, "A blank road")
  lines = """
    Distance,Ground,Left,Right,Rock
    0,251.2,30,-30
    20,251.9,35,-35,1.2
    40,249.8,25,-25
    60,249.3,20,-20
    """
  paste_stations(tab, lines)
  balanced = Headline {
    standing: "Best balance",
    height: "250.40 m",
    outcome: "The digging leaves 0.4 m³ of soil to spare.",
  }

  expect headline(tab) == balanced and totals(tab).loads == "40" and tab.is_visible("in 5 hauls")
  enter(tab, "Road height (m)", "250.90")
  expect headline(tab).outcome == "The embankments are 217.2 m³ of soil short."
  expect totals(tab).loads == "59"
  tab.click("Balance")
  expect headline(tab) == balanced
}

test "no figure is pushed off a phone or a small laptop" {
  tab = open_tab("/")
  tab.resize(each(390, 1140), 800)
  wait(1s)
  expect not tab.overflows_horizontally(css("html"))
  for sheet in [".stations", ".hauls", ".quantities"] {
    (frame, last) =
      (tab.bounding_box(css(sheet)), tab.bounding_box(css("{sheet} thead th:last-child")))
    expect last.x + last.width <= frame.x + frame.width
  }
}

test "the longest entries are whole in their fields, and Quantities needs no scrolling sideways" {
  set_time_limit(120s)
  first = Station { id: 1, distance: 1688.8, ground: 1888.88, left: -188, right: -188, rock: 28.88 }
  survey = Survey.of([first, Station { ..first, id: 2, distance: 1888.8, new_grade: -24.8 }])
  tab = open_blank_tab()
  tab.add_touch_screen()
  tab.store(:local, "road", json.encode(Road {
    survey,
    design: Design { grade: -24.8 },
    held_height: 1900,
  }))

  tab.visit("/")
  for width in [320, 360, 390, 700, 1140] {
    tab.resize(width, 800)
    wait(1s)
    expect not tab.overflows_horizontally(css("main"))
    for column in 1..=6 {
      field = ".stations tr:nth-child(2 of :has(input)) > :nth-child({column}) input"
      expect not tab.overflows_horizontally(css(field))
    }

    tab.hover(css(".quantities > .hint"))
    wait(1s)
    frame = tab.bounding_box(css(".quantities"))
    for column in 1..=9 {
      cell = css(".quantities tbody tr[aria-rowindex='2'] > :nth-child({column})")
      box = tab.bounding_box(cell)
      expect box.x + box.width <= frame.x + frame.width and not tab.overflows_horizontally(cell)
    }
  }
}

test "the longest survey can be finished, and then takes no more" {
  set_time_limit(120s)
  tab = open_road(long_road(199))
  tab.click("Add station")
  expect tab.is_focused("Distance of the station at 1,990 m") and tab.count(css(".section")) == 200
  tab.click("Add station")
  expect tab.is_visible("A road can have up to 200 stations.")
}

test "the wildest entries are still drawn" {
  set_time_limit(120s)
  survey = Survey.of([
    Station { id: 1, distance: 0, ground: -500, left: 17, right: -17, rock: 30 },
    Station { id: 2, distance: 0.1, ground: 5000, left: 200, right: -200, rock: 0 },
    Station { id: 3, distance: 2000, ground: 5000, left: 17, right: 17 },
  ])
  design = Design {
    width: 20,
    grade: -25,
    cut_angle: 10,
    fill_angle: 10,
    shrink: 50,
    swell: 100,
    truck: 0.5,
  }

  tab = open_road(Road { survey, design, held_height: each(none, -1100, 5600) })
  expect tab.count(css("svg.chart")) == 3 and tab.count(css(".section > svg")) == 3
  expect tab.count(css("[points*=NaN], [d*=NaN], [points*=nf], [d*=nf]")) == 0
}

test "clicking and typing at random breaks nothing" {
  set_time_limit(120s)
  open_tab("/").run_random_steps(60)
}

test "every drawing's distance labels are whole and apart, however long or crowded they are" {
  set_time_limit(120s)

  // These are the first distance and the gap in tenths of a metre, and the number of stations.
  (first, gap, count) = each((12_073, 200, 16), (0, 19_999, 2), (1, 333, 60), (18_888, 1, 40))

  // The sketch runs from right to left if the hill is on the right.
  slope: SideSlope = each(30, -30)
  tab = open_road(
    held_at_100(List.filled_by(count, at => (Tenths.units(first + at * gap), 100, slope, -slope)))
  )
  for width in [320, 375, 700, 1140, 1366] {
    tab.resize(width, 800)
    wait(1s)
    expect_clear_labels(tab, ".profile", ".axes text:not(.value)")
    expect_clear_labels(tab, ".mass", ".axes text:not(.value)")
    expect_clear_labels(tab, ".hillside", ".station-name")
  }
}
