// The text in the number field that has the focus, until it's entered.
import browser

var is_typing = false

// What the field showed before it was typed in.
var entered_text = ""

// Meanwhile the field may report its old text, as if she had entered it.
pub live is_taking_back = take_back.running

fn focused_field() -> HTMLInputElement? { document.active_element?.as<HTMLInputElement>() }

// Call this whenever the field may be about to change, so that there's a text to go back to.
pub fn note_text() {
  if not @is_typing and focused_field() is some(field) { @entered_text = field.value }
}

pub fn begin() { @is_typing = true }

// Text that a field can't take stays there after Enter, so it's still waiting.
pub fn end() {
  if not is_refused() { @is_typing = false }
  note_text()
}

// A field's value is blank while its text isn't a number, so that alone wouldn't show the typing.
pub fn is_waiting() -> Bool {
  field = focused_field() else return false
  @is_typing and (field.value != @entered_text or is_refused())
}

fn is_refused() -> Bool { focused_field() is some(field) and not field.validity.valid }

pub action take_back() {
  skip if running

  field = focused_field() else return
  field.value = @entered_text
  field.set_custom_validity("")

  // The browser only forgets that a field was typed in when it loses the focus. The field's
  // handlers hear of that later.
  field.blur()
  field.focus()
  await next_draw()
}

// A field refuses more decimals than its step has, even if they're zeros. So each number field in
// `page` loses those as it's entered, before its own handler reads it.
pub fn drop_spare_zeros_in(page: HTMLElement) {
  page.on_change(event => drop_spare_zeros(event), capture: true)
}

fn drop_spare_zeros(event: Event) {
  field = event.target?.as<HTMLInputElement>() else return
  if field.type != "number" { return }
  if without_spare_zeros(field.value, field.step) is some(text) { field.value = text }
}

// Returns none unless `text` has more decimals than `step`, and all of those are zeros.
fn without_spare_zeros(text: Str, step: Str) -> Text? {
  places = step.cut('.').1?.size else 0
  (whole, some(decimals)) = text.cut('.') else return none
  if decimals.size <= places or not decimals.bytes.all(it => it.is_digit()) { return none }
  if decimals.bytes[places..].any(it => it != '0') { return none }
  if places > 0 { return "{whole}.{decimals.first_bytes(places)}" }
  if whole is "" | "-" { "0" } else { whole }
}

expect without_spare_zeros("4.500", "0.1") == "4.5" and without_spare_zeros("-20.0", "") == "-20"
expect without_spare_zeros(".0", "") == "0" and without_spare_zeros("-.0", "") == "0"
expect without_spare_zeros("100", "") is none and without_spare_zeros("4.550", "0.1") is none
expect without_spare_zeros("1.e00", "0.1") is none and without_spare_zeros("99.00", "0.01") is none
