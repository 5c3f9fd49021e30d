import test_tabs { BrowserTab, css, wait }
import ../helpers {
  area_within, corners, enter, headline, held_at_100, open_road, road_a, worked_road,
}

with test_tabs

// The worked road's ground is at 102 m at its start and 99 m at its second station, which gives the
// scale. Returns the heights at which the road's ends are drawn.
fn drawn_road(tab: BrowserTab) -> List<Text> {
  ground = corners(tab, ".profile .ground")
  corners(tab, ".profile .road").map(end => {
    (102.0 - 3.0 * (end.y - ground[0].y) / (ground[1].y - ground[0].y)).to_fixed(1)
  })
}

test "the road is drawn at its height and its grade" {
  tab = open_road(worked_road())
  expect drawn_road(tab) == ["100.0", "100.0"]
  enter(tab, "Grade", "-5")
  expect drawn_road(tab) == ["100.0", "97.0"]
}

test "the cut and the fill lie between the ground and the road" {
  tab = open_road(worked_road())
  ground = corners(tab, ".profile .ground")
  square_metre = (ground[1].x - ground[0].x) / 20.0 * (ground[1].y - ground[0].y) / 3.0
  areas = ["soil", "rock", "fill"].map(kind => {
    (area_within(corners(tab, ".profile .{kind}")) / square_metre).to_fixed(1)
  })

  expect areas == ["13.3", "3.3", "23.3"]
}

// Takes hold of the road, and moves it up by as many pixels as stand for a metre.
fn lift_a_metre(tab: BrowserTab) {
  tab.hover(css(".grip circle"))
  ground = corners(tab, ".profile .ground")
  road = corners(tab, ".profile .road")[0]
  tab.point_at(css(".profile"), 200.0, road.y)
  tab.pointer_down()
  tab.point_at(css(".profile"), 200.0, road.y - (ground[1].y - ground[0].y) / 3.0)
}

test "a drag shows its height as it goes, and keeps it at the end" {
  tab = open_road(worked_road())
  lift_a_metre(tab)
  expect drawn_road(tab) == ["101.0", "101.0"]
  during = headline(tab)
  tab.pointer_up()
  tab.reload()
  expect headline(tab) == during and drawn_road(tab) == ["101.0", "101.0"]
}

test "Escape abandons a drag" {
  tab = open_road(worked_road())
  lift_a_metre(tab)
  tab.press("escape")
  tab.point_at(css(".profile"), 200.0, 20.0)
  tab.pointer_up()
  expect headline(tab)[1] == "100.00 m"
}

test "a click on the road leaves it following the balance" {
  tab = open_road(worked_road())
  tab.click("Balance")
  tab.click(css(".grip circle"))
  expect headline(tab)[0] == "Best balance"
}

test "a touch that the browser takes over leaves the road where it was" {
  tab = open_road(worked_road())
  tab.hover(css(".grip circle"))
  tab.finger_down(css(".grip circle"), 12.0, 12.0)
  tab.finger_move(css(".profile"), 200.0, 30.0)
  expect headline(tab)[1] != "100.00 m"
  tab.cancel_touch()
  expect headline(tab)[1] == "100.00 m"
}

test "the grade is drawn from the first station, wherever that is" {
  tab = open_road(worked_road())
  enter(tab, "Distance of the station at 0 m", "10")
  enter(tab, "Grade", "-4")
  expect drawn_road(tab) == ["100.0", "98.0"]
  expect tab.texts(css(".profile .axes text:not(.value)")) == ["10", "20", "60"]
}

test "the profile stays under the pointer when a drag brings up a warning above it" {
  tab = open_road(held_at_100(road_a))
  tab.resize(1366, 768)
  enter(tab, "Road height (m)", "98")
  tab.scroll_by(css("#sketch"), 0.0, 300.0)
  wait(1s)
  road = corners(tab, ".profile .road")[0]
  tab.point_at(css(".profile"), 200.0, road.y)
  tab.pointer_down()
  top = tab.bounding_box(css(".profile")).y
  tab.point_at(css(".profile"), 200.0, road.y - 50.0)
  wait(1s)
  expect tab.count(css(".wall-warning")) == 1
  expect tab.bounding_box(css(".profile")).y.is_near(top, 1.0)
}
