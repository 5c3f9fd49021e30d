import json
import test_tabs { css, open_blank_tab, open_tab }
import ./helpers { enter, headline, new_entries, stored_road, totals, worked_road }

with test_tabs

test "zeros at the end of the decimals make no difference in any entry, however it's entered" {
  set_time_limit(120s)

  // German writes a thousand as 1.000.
  (zeros, language) = each(("0", "en-US"), ("00", "de"), ("000000000000000000000", "en-US"))
  tab = open_blank_tab()
  tab.set_language(language)
  tab.store(:local, "road", json.encode(worked_road()))
  tab.visit("/")
  for index, (field, text) in new_entries {
    enter(tab, field, text)
    meant = stored_road(tab)
    tab.click("Undo")
    tab.type(field, if text.has('.') { "{text}{zeros}" } else { "{text}.{zeros}" })
    match (index + zeros.size) % 3 {
      0 => tab.press("enter")
      1 => tab.press("tab")
      else => tab.click(css("h1"))
    }

    expect stored_road(tab) == meant and tab.count(css(":invalid")) == 0
  }
}

test "a number is taken however many zeros its decimals end in, but not if it's too fine" {
  tab = open_tab("/")
  enter(tab, "Width", "4.55")
  expect tab.is_disabled("Undo")
  enter(tab, "Width", "5.00")
  expect headline(tab).height == "412.02 m" and totals(tab).loads == "136"
  entries = [
    ("Shrinkage", "20.0", "20"),
    ("Longest bank", "15.00", "15.0"),
    ("Road height (m)", "412.000", "412.00"),
    ("Ground at 20 m", "414.400", "414.40"),
  ]
  for (field, typed, _) in entries { enter(tab, field, typed) }
  tab.reload()
  for (field, _, kept) in entries { expect tab.value(field) == kept }
}
