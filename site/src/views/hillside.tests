import test_tabs { BrowserTab, css, wait }
import ../examples { Example }
import ../helpers {
  corners, enter, expect_clear_labels, held_at_100, long_bank_road, open_road, totals, worked_road,
}
import ../rules/survey { Tenths }

with test_tabs

fn shows(tab: BrowserTab, surface: Str) -> Bool {
  tab.count(css(".face[data-surface={surface}]")) > 0
}

// Returns the station at which a haul's arrow ends, if that's on the road.
fn arrow_ends_at(tab: BrowserTab, haul: Int) -> Int? {
  head = corners(tab, ".arrow:nth-of-type({haul}) polygon")[0]
  [1, 2, 3].first_where(station => {
    line = corners(tab, ".station-line:nth-of-type({station})")
    head.x.is_near((line[3].x + line[4].x) / 2.0, 0.1)
  })
}

test "the sketch has an arrow for each haul, which points to where the soil goes" {
  tab = open_road(worked_road())
  expect tab.count(css(".arrow")) == 4 and tab.count(css(".arrow.rock")) == 1
  expect [1, 2, 3, 4].map(haul => arrow_ends_at(tab, haul)) == [2, none, 2, 3]
  tab.hover(css(".haul-number", text: "2"))
  expect tab.texts(css("figcaption")) == ["Haul 2: Station 0 m → Spoil tip, 50.0 m³ in 7 loads"]
  expect tab.count(css(".arrow.rock.lit")) == 1
}

test "a wall and rock are sketched only where there are some" {
  tab = open_road(worked_road())
  expect ["soil", "fill", "rock", "wall"].all(surface => shows(tab, surface))
  enter(tab, "Right slope at 60 m", "-50")
  enter(tab, "Depth to unusable rock at 0 m", "")
  expect not shows(tab, "wall") and not shows(tab, "rock")
}

test "a wall that the limit gives is sketched, and goes when the limit does" {
  tab = open_road(long_bank_road())
  enter(tab, "Longest bank", "15")
  expect shows(tab, "wall")
  enter(tab, "Longest bank", "")
  expect not shows(tab, "wall")
}

test "a road is seen from its downhill side" {
  tab = open_road(Example.rolling_bench.road())
  expect corners(tab, ".station-line:first-of-type")[0].x
    > corners(tab, ".station-line:last-of-type")[0].x
}

test "no wall is sketched where the ground has eased before the fill begins" {
  // The right side is too steep to fill for the first 3 m, and its edge is in cut for the first 8.
  tab = open_road(held_at_100([(0, 102.1, 30, -70), (40, 98.6, 30, -35)]))
  expect totals(tab).walls == "0" and not shows(tab, "wall")
}

test "the labels of a road from 1,207.3 m are whole and apart, on a laptop and a phone" {
  tab = open_road(
    held_at_100(List.filled_by(16, at => (Tenths.units(12_073 + at * 200), 100, 30, -30)))
  )
  tab.resize(each(1366, 375), 800)
  wait(1s)
  expect tab.texts(css(".station-name"))[0] == "1,207.3"
  expect_clear_labels(tab, ".hillside", ".station-name")
}
