import test_tabs { BrowserTab, css, wait }
import ../helpers {
  area_within, corners, enter, headline, held_at_100, open_road, ridge_road, wall_in_the_gap,
  with_breaks, worked_road,
}

with test_tabs

// The worked road's ground is at 102 m at its start and 99 m at its second station, which gives the
// scale. Returns the heights at which the road's ends are drawn.
fn drawn_road(tab: BrowserTab) -> List<Text> {
  ground = corners(tab, ".profile .ground")
  corners(tab, ".profile .road").map(end => {
    (102.0 - 3.0 * (end.y - ground[0].y) / (ground[1].y - ground[0].y)).to_fixed(1)
  })
}

test "the road is drawn at its height and its grade" {
  tab = open_road(worked_road())
  expect drawn_road(tab) == ["100.0", "100.0"]
  enter(tab, "Grade", "-5")
  expect drawn_road(tab) == ["100.0", "97.0"]
}

test "the cut and the fill lie between the ground and the road" {
  tab = open_road(worked_road())
  ground = corners(tab, ".profile .ground")
  square_metre = (ground[1].x - ground[0].x) / 20.0 * (ground[1].y - ground[0].y) / 3.0
  areas = ["soil", "rock", "fill"].map(kind => {
    (area_within(corners(tab, ".profile .{kind}")) / square_metre).to_fixed(1)
  })

  expect areas == ["13.3", "3.3", "23.3"]
}

// Takes hold of the road, and moves it up by as many pixels as stand for a metre.
fn lift_a_metre(tab: BrowserTab) {
  tab.hover(css(".grip circle"))
  ground = corners(tab, ".profile .ground")
  road = corners(tab, ".profile .road")[0]
  tab.point_at(css(".profile"), 200.0, road.y)
  tab.pointer_down()
  tab.point_at(css(".profile"), 200.0, road.y - (ground[1].y - ground[0].y) / 3.0)
}

test "a drag shows its height as it goes, and keeps it at the end" {
  tab = open_road(worked_road())
  lift_a_metre(tab)
  expect drawn_road(tab) == ["101.0", "101.0"]
  during = headline(tab)
  tab.pointer_up()
  tab.reload()
  expect headline(tab) == during and drawn_road(tab) == ["101.0", "101.0"]
}

test "Escape abandons a drag" {
  tab = open_road(worked_road())
  lift_a_metre(tab)
  tab.press("escape")
  tab.point_at(css(".profile"), 200.0, 20.0)
  tab.pointer_up()
  expect headline(tab).height == "100.00 m"
}

test "a click on the road leaves it following the balance" {
  tab = open_road(worked_road())
  tab.click("Balance")
  tab.click(css(".grip circle"))
  expect headline(tab).standing == "Best balance"
}

test "a touch that the browser takes over leaves the road where it was" {
  tab = open_road(worked_road())
  tab.hover(css(".grip circle"))
  tab.finger_down(css(".grip circle"), 12.0, 12.0)
  tab.finger_move(css(".profile"), 200.0, 30.0)
  expect headline(tab).height != "100.00 m"
  tab.cancel_touch()
  expect headline(tab).height == "100.00 m"
}

test "the grade is drawn from the first station, wherever that is" {
  tab = open_road(worked_road())
  enter(tab, "Distance of the station at 0 m", "10")
  enter(tab, "Grade", "-4")
  expect drawn_road(tab) == ["100.0", "98.0"]
  expect tab.texts(css(".profile .axes text:not(.value)")) == ["10", "20", "60"]
}

test "the profile stays under the pointer when a drag brings up a warning above it" {
  tab = open_road(held_at_100(wall_in_the_gap))
  tab.resize(1366, 768)
  enter(tab, "Road height (m)", "98")
  tab.scroll_by(css("#sketch"), 0.0, 300.0)
  wait(1s)
  road = corners(tab, ".profile .road")[0]
  tab.point_at(css(".profile"), 200.0, road.y)
  tab.pointer_down()
  top = tab.bounding_box(css(".profile")).y
  tab.point_at(css(".profile"), 200.0, road.y - 50.0)
  wait(1s)
  expect tab.count(css(".wall-warning")) == 1
  expect tab.bounding_box(css(".profile")).y.is_near(top, 1.0)
}

test "the road turns at a break, which is marked, and a drag moves every leg alike" {
  tab = open_road(with_breaks(worked_road(), [(20, -5)]))
  expect drawn_road(tab) == ["100.0", "100.0", "98.0"]
  road = corners(tab, ".profile .road")
  expect is_centred_on(tab, ".break circle", road[1].x, road[1].y)
  expect is_centred_on(
    tab,
    ".grip circle",
    (road[0].x + road[2].x) / 2.0,
    road[1].y * 0.75 + road[2].y * 0.25,
  )
  lift_a_metre(tab)
  tab.pointer_up()
  expect drawn_road(tab) == ["101.0", "101.0", "99.0"]
  expect tab.texts(css(".leg-grade")) == ["0.0%", "−5.0%"]
}

fn is_centred_on(tab: BrowserTab, circle: Str, x: F64, y: F64) -> Bool {
  [("cx", x), ("cy", y)].all(((name, wanted)) => {
    tab.attribute(css(circle), name)?.to_float() is some(found) and found.is_near(wanted, 0.1)
  })
}

test "each leg's cut, rock and fill lie between the ground and that leg" {
  // The road is 2 m under the ground at 0 m, 1 m under bare rock at 20 m, and 1 m over it at 60 m.
  tab = open_road(with_breaks(worked_road(), [(20, 7.5)]))
  enter(tab, "Grade", "-10")
  enter(tab, "Depth to unusable rock at 0 m", "")
  enter(tab, "Depth to unusable rock at 20 m", "0")
  ground = corners(tab, ".profile .ground")
  square_metre = (ground[1].x - ground[0].x) / 20.0 * (ground[1].y - ground[0].y) / 3.0
  areas = [1, 2].flat_map(leg => ["soil", "rock", "fill"].map(kind => {
    (area_within(corners(tab, ".leg:nth-of-type({leg}) .{kind}")) / square_metre).to_fixed(1)
  }))

  expect areas == ["30.0", "12.5", "0.0", "10.0", "10.0", "10.0"]
}

test "every break is marked, and a leg's grade is written only where it fits between its ends" {
  tab = open_road(with_breaks(ridge_road(), [(60, -22.5), (80, 6), (140, 1)]))
  tab.set_printing(each(false, true))
  expect tab.texts(css(".leg-grade")) == ["8.0%", "−22.5%", "6.0%"]
  for width in [700, 520, 480, 320] {
    tab.resize(width, 800)
    wait(1s)
    marks = tab.bounding_boxes(css(".break circle")).map(box => box.x + box.width / 2.0)
    expect marks.size == 3
    for box in tab.bounding_boxes(css(".leg-grade")) {
      expect not marks.any(x => box.x <= x <= box.x + box.width)
    }
  }

  expect tab.texts(css(".leg-grade")) == ["8.0%", "6.0%"]
}
