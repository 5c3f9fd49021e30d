import json
import test_tabs { BrowserTab, css, open_tab }
import ../examples { Example }
import ../helpers {
  Totals, choose_example, enter, grade_fields, headline, open_road, paste_stations, ridge_road,
  totals, worked_road,
}

with test_tabs

test "the page still works when the browser can't save" {
  tab = open_road(worked_road())
  tab.set_storage_full(true)
  enter(tab, "Shrinkage", "0")
  enter(tab, "Swell", "0")
  expect totals(tab)
    == Totals { soil: "110.0 m³", needed: "190.0 m³", rock: "50.0 m³", loads: "20", walls: "1" }
}

fn choose_file(tab: BrowserTab, text: Str) {
  tab.add_file("road.json", "application/json", text.bytes)
  tab.type(css("input[type=file]"), "road.json")
}

test "a road that's saved opens in another browser" {
  tab = open_road(worked_road())
  tab.click("Save")
  other = open_tab("/", browser: "office")
  choose_file(other, tab.downloads()[0].text())
  expect totals(other) == totals(tab) and headline(other) == headline(tab)
}

test "a file that isn't a sound road is turned down" {
  tab = open_road(worked_road())
  saved = json.encode(worked_road())
  choose_file(
    tab,
    each(
      "",
      "\{}",
      saved.replace(`"distance":20.0`, `"distance":70.0`),
      saved.replace(`"shrink":20`, `"shrink":100`),
    ),
  )
  expect tab.is_visible("That file isn't a road that this page saved.") and tab.is_disabled("Undo")
}

test "stations that share an id in a file are still edited one at a time" {
  tab = open_tab("/")
  choose_file(tab, json.encode(worked_road()).replace(`"id":2`, `"id":1`))
  enter(tab, "Ground at 20 m", "98.25")
  expect tab.value("Ground at 0 m") == "102.00" and tab.value("Ground at 20 m") == "98.25"
}

// The worked road with a swell of 40, as it was saved before rock had a swell of its own.
const older_file = `{"survey":{"stations":[{"id":1,"distance":0.0,"ground":102.00,"left":0,"right":0,"rock":1.00},{"id":2,"distance":20.0,"ground":99.00,"left":0,"right":0,"rock":null},{"id":3,"distance":60.0,"ground":100.00,"left":50,"right":-100,"rock":null}]},"design":{"width":4.0,"grade":0.0,"cut_angle":45.0,"fill_angle":45.0,"shrink":20,"swell":40,"truck":10.0},"held_height":100.00}`

test "an older file opens with the loads that it had, and then keeps a rock swell" {
  tab = open_tab("/")
  choose_file(tab, older_file)
  expect tab.value("Rock swell") == ""
  expect tab.texts(css(".hauls td:last-child")) == ["10", "7", "17", "2"]
  enter(tab, "Rock swell", "60")
  tab.click("Save")
  tab.reload()
  other = open_tab("/", browser: "office")
  choose_file(other, tab.downloads()[0].text())
  expect tab.value("Rock swell") == "60" and other.value("Rock swell") == "60"
  expect other.texts(css(".hauls td:last-child")) == ["10", "8", "17", "2"]
}

// "A spur and a gully", as it was saved before a road could have breaks.
const file_without_breaks = `{"survey":{"stations":[{"id":0,"distance":0.0,"ground":412.10,"left":24,"right":-20},{"id":1,"distance":20.0,"ground":414.30,"left":30,"right":-26},{"id":2,"distance":40.0,"ground":416.60,"left":38,"right":-30,"rock":1.60},{"id":3,"distance":60.0,"ground":417.10,"left":42,"right":-36,"rock":1.20},{"id":4,"distance":80.0,"ground":416.20,"left":40,"right":-42},{"id":5,"distance":100.0,"ground":416.30,"left":46,"right":-72},{"id":6,"distance":120.0,"ground":418.10,"left":34,"right":-32},{"id":7,"distance":140.0,"ground":420.90,"left":28,"right":-24},{"id":8,"distance":160.0,"ground":422.60,"left":22,"right":-18}]},"design":{"width":4.5,"grade":6.0,"cut_angle":53.0,"fill_angle":34.0,"shrink":15,"swell":25,"truck":8.0}}`

test "a road that was saved or stored before there were breaks has none, and keeps its figures" {
  tab = open_road(worked_road())
  if each(true, false) {
    choose_file(tab, file_without_breaks)
  } else {
    tab.store(:local, "road", file_without_breaks)
  }

  expect headline(tab).height == "412.04 m" and totals(tab).loads == "122"
  expect grade_fields(tab) == ["6.0", "", "", "", "", "", "", "", ""]
  expect tab.value("Steepest climb") == "" and tab.value("Steepest descent") == ""
  expect tab.count(css(".unread-road")) == 0
}

test "Start from says that it replaced the road, unless that's the road already" {
  message = "The road was replaced. Undo brings it back."
  tab = open_tab("/")
  choose_example(tab, "A spur and a gully")
  expect not tab.is_visible(message) and tab.is_disabled("Undo")
  choose_example(tab, "A granite bluff")
  expect tab.is_visible(message) and headline(tab).height == "1,179.83 m"
  expect totals(tab)
    == Totals { soil: "253.6 m³", needed: "255.1 m³", rock: "421.9 m³", loads: "119", walls: "4" }
  expect tab.texts(css(".needs-wall")).map(it => Text(it.cut_text("needs a wall, ").1 else ""))
    == ["0.03 m high", "3.97 m high", "0.93 m high", "1.73 m high"]
}

test "Start from offers a road with breaks" {
  tab = open_tab("/")
  choose_example(tab, "Over a ridge")
  expect headline(tab).standing == "Best balance" and headline(tab).height == "99.99 m"
  expect totals(tab).loads == "19"
}

test "breaks and limits outlast a reload, and Save and Open" {
  tab = open_road(ridge_road())
  enter(tab, "New grade at 60 m", "-2.1")
  enter(tab, "New grade at 100 m", "8")
  enter(tab, "Steepest climb", "8")
  enter(tab, "Steepest descent", "2")
  warnings = tab.texts(css(".grade-warning"))
  tab.click("Save")
  tab.reload()
  other = open_tab("/", browser: "office")
  choose_file(other, tab.downloads()[0].text())
  for it in [tab, other] {
    expect grade_fields(it) == ["8.0", "", "", "-2.1", "", "8.0", "", ""]
    expect it.value("Steepest climb") == "8.0" and it.value("Steepest descent") == "2.0"
    expect it.texts(css(".grade-warning")) == warnings and warnings.size == 3
  }
}

test "a longest bank outlasts a reload, Save and Open, a paste and Fit grades" {
  tab = open_road(ridge_road())
  enter(tab, "Longest bank", "12.5")
  tab.reload()
  expect tab.value("Longest bank") == "12.5"
  tab.click("Save")
  other = open_tab("/", browser: "office")
  choose_file(other, tab.downloads()[0].text())
  expect other.value("Longest bank") == "12.5"
  paste_stations(other, "0 301 0 0\n20 303 0 0")
  expect other.value("Ground at 20 m") == "303.00" and other.value("Longest bank") == "12.5"
  other.click("Fit grades")
  expect other.value("Grade") == "10.0" and other.value("Longest bank") == "12.5"
}

test "an older file has no longest bank, and its wall that never lands gives no run under one" {
  tab = open_road(worked_road())
  enter(tab, "Longest bank", "1")
  choose_file(tab, file_without_breaks)
  expect tab.value("Longest bank") == ""
  expect headline(tab).height == "412.04 m" and totals(tab).loads == "122"
  before = (headline(tab), totals(tab))
  enter(tab, "Longest bank", "100")
  expect (headline(tab), totals(tab)) == before
  expect tab.texts(css(".needs-wall")) == ["Right: needs a wall, 3.36 m high"]
}

expect Example.all.all(example => example.road().design.longest_bank is none)
