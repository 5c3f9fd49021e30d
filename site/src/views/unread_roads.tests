import json
import test_tabs { BrowserTab, css, open_tab }
import ../helpers { enter, headline, open_road, worked_road }

with test_tabs

test "a stored road that isn't sound gives way to the example" {
  tab = open_tab("/")
  example = headline(tab)
  sound = json.encode(worked_road())
  tab.store(:local, "road", sound.replace(`"distance":20.0`, `"distance":70.0`), is_heard: false)
  tab.reload()
  expect headline(tab) == example
  tab.store(:local, "road", sound, is_heard: false)
  tab.reload()
  expect headline(tab).height == "100.00 m"
}

const unread_notice = ".unread-road"

test "a stored road that can't be read is owned up to, and can be downloaded after a change" {
  tab = open_tab("/")
  expect tab.count(css(unread_notice)) == 0
  sound = json.encode(worked_road())
  damaged = sound[..sound.size - 1]
  tab.store(:local, "road", damaged, is_heard: false)
  tab.reload()
  expect tab.has_text(css(unread_notice), "couldn't read your road")
  enter(tab, "Width", "6")
  tab.click("Download the stored text")
  expect tab.downloads().map(file => file.text()) == [damaged]
}

// Downloads all that the notice offers, and returns it.
fn offered(tab: BrowserTab) -> List<Text> {
  earlier = tab.downloads().size
  for place in 1..=tab.count(css("{unread_notice} .download")) {
    tab.click(css("{unread_notice} .download:nth-of-type({place})"))
  }

  tab.downloads()[earlier..].map(file => file.text())
}

test "whatever can't be read is offered unchanged, whatever is done next, until it's dismissed" {
  set_time_limit(120s)
  sound = json.encode(worked_road())
  damaged: Text = each(
    "",
    "null",
    " Brücke 🌲\r\n\t\"{sound}\n",
    sound.replace(`"shrink":20`, `"shrink":100`),
    sound.replace(`"distance":20.0`, `"distance":70.0`),
  )

  // The text is either met as the page opens, or written by another tab while it's open.
  tab = open_road(worked_road())
  is_heard = each(false, true)
  tab.store(:local, "road", damaged, is_heard: is_heard)
  if not is_heard { tab.reload() }
  expect offered(tab) == [damaged]
  tab.reload()
  expect offered(tab) == [damaged]
  tab.click("Add station")
  tab.click("Undo")
  tab.reload()
  expect offered(tab) == [damaged]
  tab.click("Dismiss")
  expect tab.count(css(unread_notice)) == 0
  tab.reload()
  expect tab.count(css(unread_notice)) == 0
}

test "a second road that can't be read doesn't push out the first" {
  tab = open_road(worked_road())
  tab.store(:local, "road", "first")
  if each(false, true) { enter(tab, "Width", "6") }
  tab.store(:local, "road", "second")
  expect offered(tab) == ["first", "second"]
}

test "dismissing an unread road lasts in every tab and after a reload, but not for the next mishap" {
  first = open_road(worked_road())
  second = open_tab("/")
  expect first.count(css(unread_notice)) == 0
  first.store(:local, "road", "lost")
  expect offered(first) == ["lost"] and offered(second) == ["lost"]
  second.click("Dismiss")
  expect first.count(css(unread_notice)) == 0
  first.reload()
  expect first.count(css(unread_notice)) == 0 and second.count(css(unread_notice)) == 0
  first.store(:local, "road", "lost")
  expect offered(first) == ["lost"]
}

test "a road that can't be read is offered even when the browser can't save" {
  tab = open_road(worked_road())
  tab.store(:local, "road", "lost", is_heard: false)
  tab.set_storage_full(true)
  tab.reload()
  enter(tab, "Width", "6")
  expect offered(tab) == ["lost"]
}
