import test_tabs { BrowserTab, css }
import ../helpers {
  Reading, Totals, area_within, corners, enter, headline, held_at_100, long_bank_road, open_road,
  ridge_road, square_banks, totals, worked_road,
}
import ../rules/design { Design }
import ../rules/survey { Distance, Ground }

with test_tabs

test "each section gives its depth, its areas and its stakes" {
  tab = open_road(worked_road())
  expect tab.texts(css(".section h3 small"))
    == ["2.00 m cut at the centre", "1.00 m fill at the centre", "at ground level"]
  expect tab.texts(css(".area"))
    == ["Soil 7.00 m²", "Rock 5.00 m²", "Fill 5.00 m²", "Soil 2.00 m²", "Fill 2.00 m²"]
  expect tab.texts(css(".stake")) == [
    "Left: top of cut 4.00 m out, 2.00 m up",
    "Right: top of cut 4.00 m out, 2.00 m up",
    "Left: toe of fill 3.00 m out, 1.00 m down",
    "Right: toe of fill 3.00 m out, 1.00 m down",
    "Left: top of cut 4.00 m out, 2.00 m up",
    "Right: needs a wall, 2.00 m high",
  ]
}

// Returns the square metres of one material that a card draws on its left and on its right.
fn drawn(tab: BrowserTab, card: Int, kind: Str) -> List<Text> {
  bed = corners(tab, ".section:first-child g:first-child .road")
  scale = (bed[0].x - bed[1].x) / 2.0
  [1, 2].map(side => {
    polygon = corners(tab, ".section:nth-child({card}) g:nth-child({side}) .{kind}")
    (area_within(polygon) / scale / scale).to_fixed(1)
  })
}

test "each section's shapes are drawn with their true areas, all at one scale" {
  tab = open_road(worked_road())
  expect drawn(tab, 1, "soil") == ["3.5", "3.5"] and drawn(tab, 1, "rock") == ["2.5", "2.5"]
  expect drawn(tab, 2, "fill") == ["2.5", "2.5"] and drawn(tab, 2, "soil") == ["0.0", "0.0"]
  expect drawn(tab, 3, "soil") == ["2.0", "0.0"] and drawn(tab, 3, "fill") == ["0.0", "2.0"]
}

test "a wall is drawn upright, down from the right-hand edge" {
  tab = open_road(worked_road())
  [top, foot] = corners(tab, ".section .wall") else panic("a wall has two ends")
  expect top == corners(tab, ".section:nth-child(3) g:nth-child(2) .road")[1]
  expect foot.x == top.x and foot.y > top.y and top.x > 150.0
}

test "a bank that only just meets the ground is pointed out" {
  tab = open_road(worked_road())
  enter(tab, "Right slope at 60 m", "-95")
  expect tab.count(css(".section .wall")) == 0
  expect tab.texts(css(".long"))
    == ["Right: toe of fill 40.00 m out, 38.00 m down. That's a long bank, so consider a wall."]
}

test "the left half is drawn on the left" {
  tab = open_road(worked_road())
  [centre, edge] =
    corners(tab, ".section:nth-child(3) g:first-child .road") else panic("it has two ends")
  expect edge.x < centre.x
  expect corners(tab, ".section:nth-child(3) g:first-child .soil").all(it => it.x <= centre.x)
}

test "the walls are those of the height that's shown, even during a slide" {
  // With the road at 100 m, the left edge of the last station is now 2.4 m under the ground.
  tab = open_road(worked_road())
  enter(tab, "Left slope at 60 m", "120")
  expect tab.texts(css(".needs-wall"))
    == ["Left: needs a wall, 2.40 m high", "Right: needs a wall, 2.00 m high"]
  expect totals(tab).walls == "2" and tab.count(css(".section .wall")) == 2

  // The slider ends 3 m above the balance, which is at 99.63 m.
  slider = "Raise or lower the road"
  width = tab.bounding_box(slider).width
  tab.point_at(slider, width / 2.0, 8.0)
  tab.pointer_down()
  tab.point_at(slider, width, 8.0)
  expect headline(tab).height == "102.63 m"
  expect tab.texts(css(".needs-wall")) == ["Right: needs a wall, 4.63 m high"]
  tab.pointer_up()

  enter(tab, "Road height (m)", "97.5")
  expect tab.texts(css(".needs-wall")) == ["Left: needs a wall, 4.90 m high"]
  expect totals(tab).walls == "1" and tab.count(css(".section.walled")) == 1
}

test "a thin skin of rock is still listed" {
  // The rock is a cut of 1 cm, which is 0.04 m².
  tab = open_road(worked_road())
  enter(tab, "Depth to unusable rock at 0 m", "1.99")
  expect tab.texts(css(".section:first-child .area")) == ["Soil 11.96 m²", "Rock 0.04 m²"]
}

test "each section gives its road height, which follows the breaks and the starting height" {
  tab = open_road(ridge_road())
  enter(tab, "Road height (m)", "101")
  heights = ["101.00", "102.60", "104.20", "105.80", "105.40", "105.00", "106.20", "107.40"]
  expect tab.texts(css(".road-height")) == heights.map(it => "Road height {it} m")
  expect tab.texts(css(".section:has([aria-label^='Station 80 m']) h3 small"))
    == ["1.20 m fill at the centre"]
}

test "a longest bank gives a wall that tells of its bank, in print too, and one Undo clears it" {
  tab = open_road(long_bank_road())
  enter(tab, "Longest bank", "15")
  tab.set_printing(each(false, true))
  expect headline(tab).standing == "Best balance" and headline(tab).height == "412.04 m"
  expect totals(tab).soil == "631.5 m³" and totals(tab).needed == "631.5 m³"
  expect totals(tab).rock == "126.8 m³" and totals(tab).walls == "1"
  expect tab.count(css(".long, .long-banks")) == 0
  expect tab.texts(css(".section.walled h3"))[0].starts_with("Station 100 m")
  expect tab.texts(css(".needs-wall"))
    == ["Right: needs a wall, 3.25 m high. The bank would have run 649.40 m from the road's edge."]
  tab.set_printing(false)
  tab.click("Undo")
  expect tab.value("Longest bank") == "" and tab.is_disabled("Undo")
  expect headline(tab).height == "409.78 m" and totals(tab).loads == "480"
  expect totals(tab).walls == "0"
}

test "each bank that's too long gets its own wall" {
  tab = open_road(long_bank_road())
  enter(tab, "Road height (m)", "412.31")
  enter(tab, "Longest bank", "5")
  expect totals(tab).soil == "511.1 m³" and totals(tab).needed == "513.1 m³"
  expect totals(tab).rock == "79.4 m³" and totals(tab).walls == "3"
  expect tab.texts(css(".section.walled h3")).map(it => Text(it.cut('m').0))
    == ["Station 80 ", "Station 100 ", "Station 120 "]
  expect tab.texts(css(".needs-wall")).map(it => it.starts_with("Right")) == [true, true, true]
}

fn open_flat_road() -> BrowserTab {
  open_road(held_at_100([(0, 100, 0, 0), (20, 100, 0, 0)], square_banks))
}

fn expect_four_walls(tab: BrowserTab, metres: Str) {
  wall = "needs a wall, {metres} m high. The bank would have run {metres} m from the road's edge."
  expect tab.texts(css(".stake")) == ["Left", "Right", "Left", "Right"].map(it => "{it}: {wall}")
  expect tab.count(css(".section .wall")) == 4
}

test "a fill that runs exactly the limit stays a bank, and a centimetre higher it's walled" {
  tab = open_flat_road()
  enter(tab, "Longest bank", "2")
  enter(tab, "Road height (m)", "102")
  expect totals(tab)
    == Totals { soil: "0.0 m³", needed: "282.4 m³", rock: "0.0 m³", loads: "46", walls: "0" }
  enter(tab, "Road height (m)", "102.01")
  expect totals(tab)
    == Totals { soil: "0.0 m³", needed: "189.2 m³", rock: "0.0 m³", loads: "30", walls: "4" }
  expect_four_walls(tab, "2.01")
  expect drawn(tab, 1, "fill") == ["4.0", "4.0"]
}

test "a cut's wall leaves out the soil and the rock beyond it, and is drawn upright" {
  tab = open_flat_road()
  for station in [0, 20] { enter(tab, "Depth to unusable rock at {station} m", "1") }
  enter(tab, "Road height (m)", "97")
  enter(tab, "Longest bank", "3")
  expect totals(tab)
    == Totals { soil: "180.0 m³", needed: "0.0 m³", rock: "240.0 m³", loads: "68", walls: "0" }
  enter(tab, "Longest bank", "2.9")
  expect totals(tab)
    == Totals { soil: "80.0 m³", needed: "0.0 m³", rock: "160.0 m³", loads: "40", walls: "4" }
  expect_four_walls(tab, "3.00")
  expect drawn(tab, 1, "soil") == ["2.0", "2.0"] and drawn(tab, 1, "rock") == ["4.0", "4.0"]
  [foot, top] =
    corners(tab, ".section:first-child g:first-child .wall") else panic("it has two ends")
  expect foot.x == top.x and top.y < foot.y
}

test "the longest road can have a limit's wall at every edge, and still balances" {
  set_time_limit(120s)
  design = Design { ..square_banks, shrink: 0 }
  readings: List<Reading> =
    List.filled_by(200, at => (Distance(at * 10), Ground(97 + at % 2 * 8), 0, 0))
  tab = open_road(held_at_100(readings, design))
  tab.click("Balance")
  enter(tab, "Longest bank", "1")

  // Each kind of station stands for 995 m, and its bed is 4 m from the ground.
  expect headline(tab).standing == "Best balance" and headline(tab).height == "101.00 m"
  expect totals(tab).soil == "15,920.0 m³" and totals(tab).needed == "15,920.0 m³"
  expect totals(tab).walls == "400"
  expect tab.count(css(".section .wall")) == 400
}
