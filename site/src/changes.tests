import random
import test_tabs { BrowserTab, css, open_tab }
import ./examples { Example }
import ./helpers {
  Reading, choose_example, enter, headline, held_at_100, level, new_entries, open_road, paste_box,
  stored_road, table_rows, totals, with_breaks, worked_road,
}
import ./rules/design { Design }
import ./rules/road { Road }
import ./rules/survey { Survey, Tenths }

with test_tabs

// Returns the fields and the figures, but not the toolbar, since Undo changes its buttons.
fn entries_and_figures(tab: BrowserTab) -> List<Text> {
  tab.screen()
    .lines()
    .filter(line => not line.contains("Undo") and not line.contains("Redo"))
    .map(line => Text(line))
}

// One press takes back all that was done and nothing else, wherever that left the focus.
fn expect_one_change(tab: BrowserTab, act: fn()) {
  before = entries_and_figures(tab)
  act()
  after = entries_and_figures(tab)
  expect after != before
  tab.press("control+z")
  expect entries_and_figures(tab) == before
  tab.press("control+shift+z")
  expect entries_and_figures(tab) == after
}

test "each entry and each button is one change for Ctrl+Z and Ctrl+Shift+Z" {
  set_time_limit(120s)
  last_key = each("enter", "tab")
  tab = open_road(worked_road())
  for (field, text) in new_entries {
    expect_one_change(tab, () => {
      tab.type(field, text)
      tab.press(last_key)
    })
  }

  for button in ["Add station", "Remove the station at 60 m", "Balance"] {
    expect_one_change(tab, () => tab.click(button))
  }
}

test "starting from another road can be undone and redone" {
  tab = open_road(worked_road())
  expect tab.is_disabled("Undo") and tab.is_disabled("Redo")
  choose_example(tab, "A blank road")
  expect totals(tab).soil == "0.0 m³"
  tab.click("Undo")
  expect totals(tab).soil == "110.0 m³" and tab.is_disabled("Undo")
  tab.click("Redo")
  expect totals(tab).soil == "0.0 m³"
}

test "Ctrl+Z brings back a station that was removed, and Ctrl+Shift+Z removes it again" {
  tab = open_road(worked_road())
  tab.click("Remove the station at 20 m")
  tab.press("control+z")
  expect tab.value("Ground at 20 m") == "99.00"
  tab.press("control+shift+z")
  expect tab.count("Ground at 20 m") == 0
}

test "Ctrl+Z undoes a new station, and not the entry before it" {
  tab = open_road(worked_road())
  enter(tab, "Ground at 20 m", "98.00")
  tab.click("Add station")
  tab.press("control+z")
  expect tab.count(css(".section")) == 3 and tab.value("Ground at 20 m") == "98.00"
}

test "the figures follow an entry that's undone from within its field" {
  tab = open_road(worked_road())
  enter(tab, "Width", "6")
  tab.press("control+z")
  expect tab.value("Width") == "4.0" and totals(tab).soil == "110.0 m³"
}

test "an entry that's refused, or that changes nothing, leaves nothing to undo" {
  tab = open_road(worked_road())
  enter(tab, "Distance of the station at 20 m", "60")
  enter(tab, "Width", "4")
  expect tab.is_disabled("Undo")
}

test "an Add station that's refused leaves nothing more to undo" {
  tab = open_road(Road { survey: Survey.of([level(0, 100), level(1500, 100)]), design: Design {} })
  tab.click("Add station")
  expect tab.is_focused("Distance of the station at 2,000 m")
  tab.click("Add station")
  expect tab.is_visible("The last station is at 2,000 m, which is as far as a road can go.")
  tab.click("Undo")
  expect tab.count(css(".section")) == 2 and tab.is_disabled("Undo")
}

test "only the last 200 changes can be undone" {
  set_time_limit(120s)
  tab = open_road(Example.blank.road())
  expect tab.texts(css(".stake")) == ["Left", "Right", "Left", "Right"].map(it => "{it}: no bank")
  tab.focus("Truck")
  for _ in 0..201 { tab.press("up") }
  expect tab.value("Truck") == "28.1"
  for _ in 0..199 { tab.press("control+z") }
  tab.click("Undo")
  expect tab.value("Truck") == "8.1" and tab.is_disabled("Undo")
}

test "two tabs share the road, and neither can undo the other's work" {
  first = open_road(worked_road())
  second = open_tab("/")
  enter(first, "Road height (m)", "99")
  enter(second, "Width", "6")
  expect first.value("Width") == "6.0" and headline(second).height == "99.00 m"
  expect first.is_disabled("Undo") and second.is_enabled("Undo")
}

test "Ctrl+Z takes back typing that hasn't been entered, and only then the last change" {
  tab = open_road(worked_road())
  enter(tab, "Width", "6.0")
  tab.click("Remove the station at 20 m")
  tab.type("Ground at 0 m", each("", "9000", "103"))
  tab.press("control+z")
  expect tab.value("Ground at 0 m") == "102.00" and tab.count(css(".section")) == 2
  tab.press("control+z")
  expect tab.value("Width") == "6.0" and tab.count(css(".section")) == 3
}

test "Ctrl+Z takes back typing that Enter turned down" {
  tab = open_road(worked_road())
  tab.click("Remove the station at 20 m")
  enter(tab, "Ground at 0 m", each("", "9000"))
  tab.press("control+z")
  expect tab.value("Ground at 0 m") == "102.00" and tab.count(css(".section")) == 2
  expect tab.count(css(":invalid")) == 0
  tab.press("control+z")
  expect tab.count(css(".section")) == 3
}

test "typing that's taken back isn't entered, and leaves its field to Undo and Redo" {
  tab = open_road(worked_road())
  tab.click("Balance")
  enter(tab, "Width", "6.0")
  (field, shown) =
    each(("Width", "6.0"), ("Road height (m)", tab.value("Road height (m)")), ("Rock swell", ""))
  tab.type(field, each("7", "-"))
  tab.press("control+z")
  expect tab.value(field) == shown and tab.count(css(":invalid")) == 0
  tab.press("control+z")
  expect tab.value("Width") == "4.0" and tab.value("Road height (m)") == "99.65"
  tab.press("tab")
  tab.click("Redo")
  expect tab.value("Width") == "6.0" and headline(tab).standing == "Best balance"
}

test "after typing is taken back, an entry that was undone can be typed again" {
  tab = open_road(worked_road())
  enter(tab, "Width", "6.0")
  tab.type("Width", "7")
  for _ in 0..2 { tab.press("control+z") }
  enter(tab, "Width", "6.0")
  expect totals(tab).soil == "180.0 m³"
}

test "taking back what was typed after a refused height doesn't hold the road" {
  tab = open_tab("/")
  enter(tab, "Road height (m)", "9000")
  for key in ["1", "control+z", "tab"] { tab.press(key) }
  expect headline(tab).standing == "Best balance" and headline(tab).height == "412.04 m"
  expect tab.is_disabled("Undo")
}

test "Ctrl+Z in the Paste dialog takes back its text, and leaves the road alone" {
  tab = open_road(worked_road())
  enter(tab, "Width", "6.0")
  tab.click("Paste")
  tab.type(paste_box, "0")
  for _ in 0..2 { tab.press("control+z") }
  expect tab.value(paste_box) == ""
  tab.click("Cancel")
  expect tab.value("Width") == "6.0"
}

test "Ctrl+Z undoes no entry while corrected typing is waiting" {
  tab = open_tab("/")
  enter(tab, "Truck", "12.0")
  tab.type("Width", "7")
  for key in ["backspace", "6", "control+z"] { tab.press(key) }
  expect tab.value("Truck") == "12.0"
  for _ in 0..3 {
    tab.press("control+z")
    expect tab.value("Truck") == "12.0" or tab.value("Width") == "4.5"
  }

  expect tab.value("Truck") == "8.0"
  tab.press("tab")
  tab.click("Redo")
  expect tab.value("Truck") == "12.0" and totals(tab).loads == "83"
}

// Makes one keystroke, in which the key repeats.
fn keep_down(tab: BrowserTab, key: Str, repeats: Int) {
  tab.key_down(key)
  for _ in 0..repeats { tab.key_repeat(key) }
  tab.key_up(key)
}

test "Undo still brings back a replaced road after the slider is moved 2 m by its key" {
  set_time_limit(120s)
  tab = open_road(worked_road())
  choose_example(tab, "A blank road")
  tab.focus("Raise or lower the road")
  keep_down(tab, "right", 199)
  expect headline(tab).height == "102.00 m"
  tab.click("Undo")
  tab.click("Undo")
  expect totals(tab).soil == "110.0 m³"
}

test "each keystroke on the slider or in any field is one change, however long it lasts" {
  set_time_limit(120s)
  tab = open_road(worked_road())

  // From blank, this field would step to a whole 1.
  enter(tab, "Longest bank", "1.1")
  for control in ["Raise or lower the road"] + new_entries.map(entry => entry.0) {
    tab.focus(control)
    keep_down(tab, "up", 0)

    // No number ends in a zero after these, which the browser would leave off and Redo would write.
    expect_one_change(tab, () => keep_down(tab, "up", 4))
  }

  expect_one_change(tab, () => tab.click("Balance"))
}

test "a keystroke is a change of its own, even if its first step lands on the old value" {
  has_earlier = each(true, false)
  tab = open_tab("/")
  if has_earlier { enter(tab, "Truck", "12") }
  tab.type("Shrinkage", "14")
  keep_down(tab, "up", 9)
  expect tab.value("Shrinkage") == "24"
  tab.click("Undo")
  expect tab.value("Shrinkage") == "15"
    and totals(tab).loads == if has_earlier { "83" } else { "122" }
  expect tab.is_enabled("Undo") == has_earlier
  tab.click("Redo")
  expect tab.value("Shrinkage") == "24"
}

test "a keystroke is still one change if Shift is pressed meanwhile" {
  tab = open_road(worked_road())
  tab.focus("Shrinkage")
  expect_one_change(tab, () => {
    tab.key_down("up")
    tab.press("shift")
    tab.key_repeat("up")
    tab.key_up("up")
  })
}

// These take whole numbers, which a field spells in only one way.
table WholeField | label: Str {
  shrink         | "Shrinkage"
  rock_swell     | "Rock swell"
  slope          | "Left slope at 60 m"
}

fn WholeField.entry(self, road: Road) -> Int? {
  match self {
    :shrink => road.design.shrink
    :rock_swell => road.design.rock_swell
    :slope => road.survey.last().left
  }
}

fn WholeField.is_waiting(self, tab: BrowserTab, road: Road) -> Bool {
  tab.value(@label) != (@entry(road).map(it => "{it}") else "")
}

// The roads that Undo and Redo ought to give, with the next one last.
data Trail { now: Road, past: List<Road> = [], future: List<Road> = [] }

// Whatever one action does to the road is one change.
fn Trail.follow(edit self, tab: BrowserTab, act: fn()) {
  act()
  if stored_road(tab) == @now { return }
  @past.push(replace(edit @now, stored_road(tab)))
  @future.clear()
}

fn Trail.undo(edit self) {
  if @past.pop() is some(road) { @future.push(replace(edit @now, road)) }
}

fn Trail.redo(edit self) {
  if @future.pop() is some(road) { @past.push(replace(edit @now, road)) }
}

test "however typing and keystrokes are mixed, Undo and Redo go by one change at a time" {
  set_time_limit(120s)
  var chance = random.new(each(0..6)), trail = Trail { now: worked_road() }
  var field = WholeField.shrink
  tab = open_road(trail.now)
  tab.focus(field.label)
  for _ in 0..50 {
    is_waiting = field.is_waiting(tab, trail.now)
    match chance.below(12) {
      0 => {
        field = WholeField.all[chance.below(3)]
        trail.follow(tab, () => tab.focus(field.label))
      }
      1 => {
        trail.follow(tab, () => tab.press("enter"))
        expect not field.is_waiting(tab, trail.now) or tab.count(css(":invalid")) == 1
      }

      // It's near the entry, so that a keystroke often steps onto that, or stops there.
      2 | 3 => tab.type(field.label, "{(field.entry(trail.now) else 5) + chance.below(5) - 2}")
      4 => for key in ["left", "1", "backspace", "2"] { tab.press(key) }
      5..=7 =>
        trail.follow(tab, () => keep_down(tab, ["up", "down"][chance.below(2)], chance.below(3)))
      8..=10 => {
        tab.press("control+z")
        if not is_waiting { trail.undo() }
      }
      else => {
        tab.press("control+shift+z")
        if not is_waiting { trail.redo() }
      }
    }

    expect stored_road(tab) == trail.now
    expect tab.is_disabled("Undo") == trail.past.is_empty()
    expect tab.is_disabled("Redo") == trail.future.is_empty()
  }

  trail.follow(tab, () => tab.press("tab"))
  while not trail.past.is_empty() {
    tab.click("Undo")
    trail.undo()
    expect stored_road(tab) == trail.now
  }

  while not trail.future.is_empty() {
    tab.click("Redo")
    trail.redo()
    expect stored_road(tab) == trail.now
  }
}

const first_distance = css(".stations tr:nth-child(1 of :has(input)) [id^=distance-]")

fn spur_held_at_412(grade: Str) -> BrowserTab {
  tab = open_tab("/")
  enter(tab, "Grade", grade)
  enter(tab, "Road height (m)", "412")
  tab.focus(first_distance)
  tab
}

test "a long keystroke on the first station's distance leaves a held road where it was" {
  set_time_limit(120s)
  tab = spur_held_at_412("6")
  keep_down(tab, "up", 99)
  expect headline(tab).height == "412.60 m"
  expect headline(tab).outcome == "The embankments are 16.2 m³ of soil short."
  expect totals(tab).loads == "122" and table_rows(tab, ".quantities")[1].contains("413.20")
  tab.click("Undo")
  expect tab.value(first_distance) == "0.0" and headline(tab).height == "412.00 m"
}

test "stepping the first distance leaves a held road in place, though each step rounds to nothing" {
  set_time_limit(120s)
  tab = spur_held_at_412("4")
  keep_down(tab, "up", 99)
  expect headline(tab).height == "412.40 m" and totals(tab).loads == "345"
}

test "separate presses on the first distance leave a held road in place, and each is a change" {
  tab = spur_held_at_412("6")
  for _ in 0..10 { tab.press("up") }
  expect headline(tab).height == "412.06 m" and totals(tab).loads == "126"
  tab.click("Undo")
  expect tab.value(first_distance) == "0.9" and headline(tab).height == "412.05 m"
}

test "a keystroke on a distance stops short of the next station, and is still one change" {
  readings: List<Reading> = [(0, 100, 0, 0), (0.3, 100, 0, 0), (20, 101, 0, 0)]
  tab = open_road(held_at_100(readings, Design { grade: 6 }))
  tab.focus(first_distance)
  keep_down(tab, "up", 5)
  expect tab.value(first_distance) == "0.2" and headline(tab).height == "100.01 m"
  expect tab.is_visible("There can't be two stations at 0.3 m.")
  tab.click("Undo")
  expect tab.value(first_distance) == "0.0" and headline(tab).height == "100.00 m"
}

test "any run of steps on the first distance gives the road that typing its last one does" {
  set_time_limit(120s)
  var chance = random.new(each(0..4))
  grade = Tenths.units(chance.below(501) - 250)
  road = held_at_100([(10, 100, 0, 0), (20, 101, 0, 0), (40, 99, 0, 0)], Design { grade })
  tab = open_road(with_breaks(road, [(20, -7.7)]))
  typist = open_tab("/", browser: "typist")

  // Each of these changes ends a run, and the next starts from the road that it leaves.
  for between in 0..6 {
    match between {
      0 => {}
      1 => enter(tab, "Truck", "12")
      2 => enter(tab, "Road height (m)", "101.23")
      3 => tab.click("Undo")
      4 => enter(tab, first_distance, "5.3")
      else => tab.press_in("Distance of the station at 40 m", "up")
    }

    typist.store(:local, "road", tab.stored(:local, "road"))
    tab.focus(first_distance)
    for _ in 0..3 {
      keep_down(tab, ["up", "up", "down"][chance.below(3)], chance.below(3))
    }

    enter(typist, first_distance, tab.value(first_distance))
    expect stored_road(tab) == stored_road(typist)
  }
}
