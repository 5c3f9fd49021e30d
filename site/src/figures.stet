// How the page writes its numbers.
import ./rules/survey { Distance, Grade, Hundredths, Tenths }

// Writes a count of tenths, hundredths or the like, as in −1,234.5.
fn decimal(units: Int, places: Int) -> Text {
  one = 10.pow(places)
  sign = if units < 0 { "−" } else { "" }
  "{sign}{(units.abs() / one).with_commas()}.{(units.abs() % one).zero_pad(places)}"
}

// A half rounds away from zero, so that a cut and a fill of one size are written alike.
fn nearest_ten(units: Int) -> Int {
  (units + if units < 0 { -5 } else { 5 }) / 10
}

pub fn volume(tenths: Int) -> Text { decimal(tenths, 1) }

pub fn signed_volume(tenths: Int) -> Text {
  if tenths > 0 { "+{volume(tenths)}" } else { volume(tenths) }
}

pub fn area(thousandths: Int) -> Text { decimal(nearest_ten(thousandths), 2) }

pub fn length(millimetres: Int) -> Text { decimal(nearest_ten(millimetres), 2) }

pub fn metres(value: F64) -> Text { length((value * 1000.0).round().to_int_clamped()) }

pub fn height(value: Hundredths) -> Text { decimal(value.units, 2) }

pub fn to_a_tenth(value: Tenths) -> Text { decimal(value.units, 1) }

pub fn grade(value: Grade) -> Text { "{to_a_tenth(value)}%" }

// A tenth is written only if there is one.
pub fn brief(value: Tenths) -> Text {
  if value.units % 10 != 0 { return to_a_tenth(value) }
  "{if value < 0 { "−" } else { "" }}{(value.units.abs() / 10).with_commas()}"
}

// Stations are usually at whole metres.
pub fn distance(value: Distance) -> Text { brief(value) }

// A round value on a chart's axis.
pub fn tick(value: F64) -> Text { brief(Tenths.units((value * 10.0).round().to_int_clamped())) }

expect volume(-12_345) == "−1,234.5" and volume(-5) == "−0.5" and signed_volume(5) == "+0.5"
expect area(1005) == "1.01" and length(-1005) == "−1.01" and length(-4) == "0.00"
expect distance(1200) == "1,200" and distance(12.5) == "12.5"
expect tick(-1500.0) == "−1,500" and tick(-0.5) == "−0.5" and tick(-0.0) == "0"
