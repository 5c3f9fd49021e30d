import json
import random
import test_tabs { BrowserTab, css, open_blank_tab, open_tab }
import ./helpers {
  choose_example, enter, headline, held_at_100, open_road, table_rows, totals, with_breaks,
  worked_road,
}
import ./rules/survey { Tenths }

with test_tabs

// Each of the worked road's kinds of field, with something new to put in it. A field keeps the
// spelling that was typed, so these are spelled as Redo will write them.
const entries = [
  ("Road height (m)", "99.00"),
  ("Distance of the station at 20 m", "30.0"),
  ("Ground at 0 m", "103.00"),
  ("Left slope at 0 m", "10"),
  ("Right slope at 0 m", "-10"),
  ("Depth to unusable rock at 0 m", "0.50"),
  ("New grade at 60 m", "3.0"),
  ("Width", "6.0"),
  ("Grade", "2.0"),
  ("Steepest climb", "1.0"),
  ("Steepest descent", "9.0"),
  ("Cut bank", "50.0"),
  ("Fill bank", "40.0"),
  ("Longest bank", "1.5"),
  ("Shrinkage", "10"),
  ("Swell", "30"),
  ("Rock swell", "60"),
  ("Truck", "12.0"),
]

// Returns the fields and the figures, but not the toolbar, since Undo changes its buttons.
fn entries_and_figures(tab: BrowserTab) -> List<Text> {
  tab.screen()
    .lines()
    .filter(line => not line.contains("Undo") and not line.contains("Redo"))
    .map(line => Text(line))
}

// One press takes back all that was done and nothing else, wherever that left the focus.
fn expect_one_step(tab: BrowserTab, act: fn()) {
  before = entries_and_figures(tab)
  act()
  after = entries_and_figures(tab)
  expect after != before
  tab.press("control+z")
  expect entries_and_figures(tab) == before
  tab.press("control+shift+z")
  expect entries_and_figures(tab) == after
}

test "the keys undo and redo each entry and each button, as one step" {
  set_time_limit(120s)
  last_key = each("enter", "tab")
  tab = open_road(worked_road())
  for (field, text) in entries {
    expect_one_step(tab, () => {
      tab.type(field, text)
      tab.press(last_key)
    })
  }

  for button in ["Add station", "Remove the station at 60 m", "Balance"] {
    expect_one_step(tab, () => tab.click(button))
  }
}

fn hold_key(tab: BrowserTab, key: Str, repeats: Int) {
  tab.key_down(key)
  for _ in 0..repeats { tab.key_repeat(key) }
  tab.key_up(key)
}

test "Undo still brings back a replaced road after the slider is moved 2 m by its key" {
  set_time_limit(120s)
  tab = open_road(worked_road())
  choose_example(tab, "A blank road")
  tab.focus("Raise or lower the road")
  hold_key(tab, "right", 199)
  expect headline(tab).height == "102.00 m"
  tab.click("Undo")
  tab.click("Undo")
  expect totals(tab).soil == "110.0 m³"
}

test "a key that's held on the slider or in any field is one step, and so is the next" {
  set_time_limit(120s)
  tab = open_road(worked_road())

  // From blank, this field would step to a whole 1.
  enter(tab, "Longest bank", "1.1")
  for control in ["Raise or lower the road"] + entries.map(entry => entry.0) {
    tab.focus(control)
    hold_key(tab, "up", 0)

    // No number ends in a zero after these, which the browser would leave off and Redo would write.
    expect_one_step(tab, () => hold_key(tab, "up", 4))
  }

  expect_one_step(tab, () => tab.click("Balance"))
}

test "Ctrl+Z undoes no entry while corrected typing is waiting" {
  tab = open_tab("/")
  enter(tab, "Truck", "12.0")
  tab.type("Width", "7")
  for key in ["backspace", "6", "control+z"] { tab.press(key) }
  expect tab.value("Truck") == "12.0"
  for _ in 0..3 {
    tab.press("control+z")
    expect tab.value("Truck") == "12.0" or tab.value("Width") == "4.5"
  }

  expect tab.value("Truck") == "8.0"
  tab.press("tab")
  tab.click("Redo")
  expect tab.value("Truck") == "12.0" and totals(tab).loads == "83"
}

test "a held key is a change of its own, even if its first step lands on the old value" {
  has_earlier = each(true, false)
  tab = open_tab("/")
  if has_earlier { enter(tab, "Truck", "12") }
  tab.type("Shrinkage", "14")
  hold_key(tab, "up", 9)
  expect tab.value("Shrinkage") == "24"
  tab.click("Undo")
  expect tab.value("Shrinkage") == "15"
    and totals(tab).loads == if has_earlier { "83" } else { "122" }
  expect tab.is_enabled("Undo") == has_earlier
  tab.click("Redo")
  expect tab.value("Shrinkage") == "24"
}

test "a held key is still one change if Shift is pressed meanwhile" {
  tab = open_road(worked_road())
  tab.focus("Shrinkage")
  expect_one_step(tab, () => {
    tab.key_down("up")
    tab.press("shift")
    tab.key_repeat("up")
    tab.key_up("up")
  })
}

const first_distance = css(".stations tr:nth-child(1 of :has(input)) [id^=distance-]")

fn spur_held_at_412(grade: Str) -> BrowserTab {
  tab = open_tab("/")
  enter(tab, "Grade", grade)
  enter(tab, "Road height (m)", "412")
  tab.focus(first_distance)
  tab
}

test "holding a key on the first station's distance leaves a held road where it was" {
  set_time_limit(120s)
  tab = spur_held_at_412("6")
  hold_key(tab, "up", 99)
  expect headline(tab).height == "412.60 m"
  expect headline(tab).outcome == "The embankments are 16.2 m³ of soil short."
  expect totals(tab).loads == "122" and table_rows(tab, ".quantities")[1].contains("413.20")
  tab.click("Undo")
  expect tab.value(first_distance) == "0.0" and headline(tab).height == "412.00 m"
}

test "so it does at a grade whose every step rounds to nothing" {
  set_time_limit(120s)
  tab = spur_held_at_412("4")
  hold_key(tab, "up", 99)
  expect headline(tab).height == "412.40 m" and totals(tab).loads == "345"
}

test "so does pressing the key again and again, though each press is a change of its own" {
  tab = spur_held_at_412("6")
  for _ in 0..10 { tab.press("up") }
  expect headline(tab).height == "412.06 m" and totals(tab).loads == "126"
  tab.click("Undo")
  expect tab.value(first_distance) == "0.9" and headline(tab).height == "412.05 m"
}

fn stored_road(tab: BrowserTab) -> Road {
  json.decode<Road>(tab.stored(:local, "road") else panic("the road is stored"))
}

// These take whole numbers, which a field spells in only one way.
table WholeField | label: Str {
  shrink         | "Shrinkage"
  rock_swell     | "Rock swell"
  slope          | "Left slope at 60 m"
}

fn WholeField.entry(self, road: Road) -> Int? {
  match self {
    :shrink => road.design.shrink
    :rock_swell => road.design.rock_swell
    :slope => road.survey.last().left
  }
}

fn WholeField.is_waiting(self, tab: BrowserTab, road: Road) -> Bool {
  tab.value(@label) != (@entry(road).map(it => "{it}") else "")
}

// The roads that Undo and Redo ought to give, with the next one last.
data Trail { now: Road, past: List<Road> = [], future: List<Road> = [] }

// Whatever one action does to the road is one change.
fn Trail.follow(edit self, tab: BrowserTab, act: fn()) {
  act()
  if stored_road(tab) == @now { return }
  @past.push(replace(edit @now, stored_road(tab)))
  @future.clear()
}

fn Trail.undo(edit self) {
  if @past.pop() is some(road) { @future.push(replace(edit @now, road)) }
}

fn Trail.redo(edit self) {
  if @future.pop() is some(road) { @past.push(replace(edit @now, road)) }
}

test "however typing and held keys are mixed, Undo and Redo go by one change at a time" {
  set_time_limit(120s)
  var chance = random.new(each(0..6)), trail = Trail { now: worked_road() }
  var field = WholeField.shrink
  tab = open_road(trail.now)
  tab.focus(field.label)
  for _ in 0..50 {
    is_waiting = field.is_waiting(tab, trail.now)
    match chance.below(12) {
      0 => {
        field = WholeField.all[chance.below(3)]
        trail.follow(tab, () => tab.focus(field.label))
      }
      1 => {
        trail.follow(tab, () => tab.press("enter"))
        expect not field.is_waiting(tab, trail.now) or tab.count(css(":invalid")) == 1
      }

      // It's near the entry, so that a held key often steps onto that, or stops there.
      2 | 3 => tab.type(field.label, "{(field.entry(trail.now) else 5) + chance.below(5) - 2}")
      4 => for key in ["left", "1", "backspace", "2"] { tab.press(key) }
      5..=7 =>
        trail.follow(tab, () => hold_key(tab, ["up", "down"][chance.below(2)], chance.below(3)))
      8..=10 => {
        tab.press("control+z")
        if not is_waiting { trail.undo() }
      }
      else => {
        tab.press("control+shift+z")
        if not is_waiting { trail.redo() }
      }
    }

    expect stored_road(tab) == trail.now
    expect tab.is_disabled("Undo") == trail.past.is_empty()
    expect tab.is_disabled("Redo") == trail.future.is_empty()
  }

  trail.follow(tab, () => tab.press("tab"))
  while not trail.past.is_empty() {
    tab.click("Undo")
    trail.undo()
    expect stored_road(tab) == trail.now
  }

  while not trail.future.is_empty() {
    tab.click("Redo")
    trail.redo()
    expect stored_road(tab) == trail.now
  }
}

test "any run of steps on the first distance gives the road that typing its last one does" {
  set_time_limit(120s)
  var chance = random.new(each(0..4))
  grade = Tenths.units(chance.below(501) - 250)
  road = held_at_100([(10, 100, 0, 0), (20, 101, 0, 0), (40, 99, 0, 0)], Design { grade })
  tab = open_road(with_breaks(road, [(20, -7.7)]))
  typist = open_tab("/", browser: "typist")

  // Each of these changes ends a run, and the next starts from the road that it leaves.
  for between in 0..6 {
    match between {
      0 => {}
      1 => enter(tab, "Truck", "12")
      2 => enter(tab, "Road height (m)", "101.23")
      3 => tab.click("Undo")
      4 => enter(tab, first_distance, "5.3")
      else => tab.press_in("Distance of the station at 40 m", "up")
    }

    typist.store(:local, "road", tab.stored(:local, "road"))
    tab.focus(first_distance)
    for _ in 0..3 {
      hold_key(tab, ["up", "up", "down"][chance.below(3)], chance.below(3))
    }

    enter(typist, first_distance, tab.value(first_distance))
    expect stored_road(tab) == stored_road(typist)
  }
}

test "zeros at the end of the decimals make no difference in any entry, however it's entered" {
  set_time_limit(120s)

  // German writes a thousand as 1.000.
  (zeros, language) = each(("0", "en-US"), ("00", "de"), ("000000000000000000000", "en-US"))
  tab = open_blank_tab()
  tab.set_language(language)
  tab.store(:local, "road", json.encode(worked_road()))
  tab.visit("/")
  for index, (field, text) in entries {
    enter(tab, field, text)
    meant = stored_road(tab)
    tab.click("Undo")
    tab.type(field, if text.has('.') { "{text}{zeros}" } else { "{text}.{zeros}" })
    match (index + zeros.size) % 3 {
      0 => tab.press("enter")
      1 => tab.press("tab")
      else => tab.click(css("h1"))
    }

    expect stored_road(tab) == meant and tab.count(css(":invalid")) == 0
  }
}
