// Points, scales and polygons, for the drawings. No figure on the page is worked out from these.

pub data Point { x: F64, y: F64 }

pub fn point(x: F64, y: F64) -> Point { Point { x, y } }

pub fn blend(from: F64, to: F64, share: F64) -> F64 { from + (to - from) * share }

// Maps the values from `low` to `high` onto the pixels from `start` to `end`.
pub data Scale { low: F64, high: F64, start: F64, end: F64 }

pub fn Scale.at(self, value: F64) -> F64 { blend(@start, @end, (value - @low) / (@high - @low)) }

pub fn Scale.pixels_per_unit(self) -> F64 { ((@end - @start) / (@high - @low)).abs() }

// Returns round values within the scale, at least `spacing` pixels apart.
pub fn Scale.ticks(self, spacing: F64) -> List<F64> {
  least = spacing / @pixels_per_unit()
  power = 10.0.pow(least.log10().floor())
  step = power * ([1.0, 2.0, 5.0].first_where(times => times * power >= least) else 10.0)
  first = (@low / step).ceil()
  count = ((@high / step).floor() - first + 1.0).to_int_clamped(0, 100)
  List.filled_by(count, index => (first + F64(index)) * step)
}

// Returns the least and the greatest of some values, of which there has to be one.
pub fn range_of(values: [F64]) -> (F64, F64) {
  var low = values[0], high = values[0]
  for value in values { (low, high) = (min(low, value), max(high, value)) }

  (low, high)
}

// A number that's written with its middle at `x`.
pub data Label { text: Text, x: F64 }

// These are the pixels that each character takes in the widest of the usual fonts, at a chart's
// font size.
pub fn Label.half_width(self) -> F64 {
  var width = 0.0
  for character in @text.chars {
    width += match character {
      '0'..='9' => 7.7
      '.' | ',' => 4.4
      else => 11.4
    }
  }

  width / 2.0
}

// Returns the labels to show in a drawing of this width. One that would be cut off is moved in, and
// one that would crowd the one before is left out.
pub fn spaced_out(labels: [Label], width: F64) -> List<Label> {
  var shown = List<Label>()
  for label in labels {
    half = label.half_width()
    x = label.x.clamp(half, width - half)
    is_crowded =
      shown.last() is some(last) and (x - last.x).abs() < max(last.half_width() + half + 8.0, 40.0)
    if not is_crowded { shown.push(Label { ..label, x }) }
  }

  shown
}

// Returns the part of a polygon where `margin`, which has to be linear, is above zero.
pub fn clipped(polygon: [Point], margin: fn(Point) -> F64) -> List<Point> {
  var kept = List<Point>()
  for index, from in polygon {
    to = polygon[(index + 1) % polygon.size]
    (before, after) = (margin(from), margin(to))
    if before > 0.0 { kept.push(from) }
    if (before > 0.0) != (after > 0.0) {
      share = before / (before - after)
      kept.push(point(blend(from.x, to.x, share), blend(from.y, to.y, share)))
    }
  }

  kept
}

// Writes the `points` of an SVG polygon or polyline.
pub fn points_text(points: [Point]) -> Text {
  points.map(it => "{it.x.to_fixed(2)},{it.y.to_fixed(2)}").join(" ")
}

expect Scale { low: 403.0, high: 421.0, start: 180.0, end: 0.0 }.ticks(40.0)
  == [405.0, 410.0, 415.0, 420.0]

expect clipped([point(0.0, 0.0), point(4.0, 0.0), point(0.0, 4.0)], it => it.x - 1.0)
  == [point(1.0, 0.0), point(4.0, 0.0), point(1.0, 3.0)]
