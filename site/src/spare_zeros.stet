// A number field refuses more decimals than its step has, even if they're zeros. This drops them.
import browser

// Each number field in `page` loses its spare zeros on entry, before its own handler reads it.
pub fn drop_within(page: HTMLElement) {
  page.on_change(event => drop_from_field(event), capture: true)
}

fn drop_from_field(event: Event) {
  field = event.target?.as<HTMLInputElement>() else return
  if field.type != "number" { return }
  if without_spare_zeros(field.value, field.step) is some(text) { field.value = text }
}

// Returns none unless `text` has more decimals than `step`, and all of those are zeros.
fn without_spare_zeros(text: Str, step: Str) -> Text? {
  places = step.cut('.').1?.size else 0
  (whole, some(decimals)) = text.cut('.') else return none
  if decimals.size <= places or not decimals.bytes.all(it => it.is_digit()) { return none }
  if decimals.bytes[places..].any(it => it != '0') { return none }
  if places > 0 { return "{whole}.{decimals.first_bytes(places)}" }
  if whole is "" | "-" { "0" } else { whole }
}

expect without_spare_zeros("4.500", "0.1") == "4.5" and without_spare_zeros("-20.0", "") == "-20"
expect without_spare_zeros(".0", "") == "0" and without_spare_zeros("-.0", "") == "0"
expect without_spare_zeros("100", "") is none and without_spare_zeros("4.550", "0.1") is none
expect without_spare_zeros("1.e00", "0.1") is none and without_spare_zeros("99.00", "0.01") is none
