// The text in the number field that has the focus, until it's entered. It's for changes.stet, which
// says what that means for Undo.
import browser

var is_typing = false

// What the field showed before it was typed in.
var entered_text = ""

// This lasts until the field's handlers have heard of it.
pub live is_taking_back = take_back.running

fn focused_field() -> HTMLInputElement? { document.active_element?.as<HTMLInputElement>() }

// Call this whenever the field may be about to change, so that there's a text to go back to.
pub fn note_text() {
  if not @is_typing and focused_field() is some(field) { @entered_text = field.value }
}

pub fn begin() { @is_typing = true }

// Text that a field can't take stays there after Enter, so it's still waiting.
pub fn end() {
  if not is_refused() { @is_typing = false }
  note_text()
}

// A field's value is blank while its text isn't a number, so that alone wouldn't show the typing.
pub fn is_waiting() -> Bool {
  field = focused_field() else return false
  @is_typing and (field.value != @entered_text or is_refused())
}

fn is_refused() -> Bool { focused_field() is some(field) and not field.validity.valid }

pub action take_back() {
  skip if running

  field = focused_field() else return
  field.value = @entered_text
  field.set_custom_validity("")

  // The browser only forgets that a field was typed in when it loses the focus. The field's
  // handlers hear of that later.
  field.blur()
  field.focus()
  await next_draw()
}
