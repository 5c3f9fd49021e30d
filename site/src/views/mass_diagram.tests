import test_tabs { BrowserTab, css }
import ../helpers { corners, enter, open_road, worked_road }

with test_tabs

// Reads a shape back as metres and cubic metres. The curve starts at the origin and ends at 60 m,
// and its second point is at the first station's soil.
fn read_back(tab: BrowserTab, selector: Str, first_soil: F64) -> List<Text> {
  curve = corners(tab, ".mass .curve")
  corners(tab, selector).map(it => {
    metres = 60.0 * (it.x - curve[0].x) / (curve[3].x - curve[0].x)
    total = first_soil * (curve[0].y - it.y) / (curve[0].y - curve[1].y)
    "{metres.to_fixed(1)} {total.to_fixed(1)}"
  })
}

test "the curve is the running total, without the rock" {
  tab = open_road(worked_road())
  expect read_back(tab, ".mass .curve", 70.0)
    == ["0.0 0.0", "10.0 70.0", "40.0 -117.5", "60.0 -127.5"]
  expect read_back(tab, ".band polygon", 70.0) == ["0.0 0.0", "10.0 70.0", "10.0 70.0", "21.2 0.0"]
  expect tab.texts(css(".band text")) == ["#1 →"] and tab.count(css("polyline.off-site")) == 2
}

test "the axis is labelled to the curve's scale" {
  tab = open_road(worked_road())
  curve = corners(tab, ".mass .curve")
  expect tab.texts(css(".mass .value")) == ["−100", "−50", "0", "50"]
  top_label =
    tab.attribute(css(".mass .value:nth-of-type(4)"), "y")?.to_float() else panic("it has a y")
  expect (top_label - 4.0).is_near(curve[0].y + (curve[1].y - curve[0].y) * 50.0 / 70.0, 0.1)
}

test "a haul backward hangs under the line, which steps up where soil is tipped" {
  tab = open_road(worked_road())
  enter(tab, "Road height (m)", "99.5")
  expect read_back(tab, ".band:nth-of-type(3) polygon", 80.0)
    == ["40.0 -4.4", "41.5 0.0", "38.4 0.0", "40.0 -4.4"]
  expect read_back(tab, ".balance-line", 80.0) == ["0.0 0.0", "41.5 0.0", "60.0 54.9", "60.0 54.9"]
}

test "pointing at a haul picks it out in the diagram and in the list" {
  tab = open_road(worked_road())
  tab.hover(css(".band polygon"))
  expect tab.texts(css("tr.lit .haul-number")) == ["1"]
  tab.hover(css(".haul-number", text: "3"))
  expect tab.count(css(".band.lit")) == 0 and tab.count(css(".mass .off-site.lit")) == 1
}
