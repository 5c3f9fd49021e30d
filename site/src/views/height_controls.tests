import test_tabs { open_tab }
import ../helpers { enter, headline, open_road, worked_road }

with test_tabs

test "a held height outlasts a reload" {
  tab = open_road(worked_road())
  tab.type("Raise or lower the road", "98.5")
  tab.reload()
  expect headline(tab).height == "98.50 m" and tab.value("Road height (m)") == "98.50"
}

test "a height that can't be used is turned down" {
  tab = open_road(worked_road())
  for text in ["9000", "", "99.999"] {
    enter(tab, "Road height (m)", text)
    expect headline(tab).height == "100.00 m"
  }
}

test "a slider that's brought back to where it began leaves the road following the balance" {
  tab = open_tab("/")
  slider = "Raise or lower the road"
  middle = tab.bounding_box(slider).width / 2.0
  tab.point_at(slider, middle, 8.0)
  tab.pointer_down()
  tab.point_at(slider, middle + 40.0, 8.0)
  expect headline(tab).standing.ends_with("above the balance")
  tab.point_at(slider, middle, 8.0)
  tab.pointer_up()
  expect headline(tab).standing == "Best balance"
}
