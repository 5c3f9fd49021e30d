// Keeps the text of a stored road that can't be read, until it's dismissed.
import json { Json }
import storage
import ./changes { road_key }
import ./rules/road { Road }

data Unread { texts: List<Text> = [] }
Unread is Json

// The texts are kept apart, where no change to the road can overwrite them.
live set_aside = storage.slot("unread-roads", Unread {})
pub live unread_roads = @set_aside.value.texts

// Such a text is either met as the page opens, or written by another tab.
task check_stored_road { set_aside_if_unread() }
live other_tabs = storage.watch(road_key, on.outside_change: set_aside_if_unread())

// This asks the storage itself, since the slot may not yet have heard of another tab's write.
fn unread_text() -> Text? {
  text = try Storage.get(:local, road_key)
  if json.try_decode<Road>(text) is none { text } else { none }
}

fn set_aside_if_unread() {
  text = unread_text() else return
  if not @unread_roads.has(text) { @set_aside.set(Unread { texts: @unread_roads + [text] }) }
}

pub fn dismiss() {
  // The text would be met again at the next visit, so it's moved to where a save would put it.
  if unread_text() is some(text) {
    _ = Storage.set(:local, road_key, none)
    _ = Storage.set(:local, "{road_key}.unread", text)
  }

  @set_aside.set(Unread {})
}
