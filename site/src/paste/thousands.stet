// No number in a paste is read with a mark for thousands, but one may have been written with it.
// `reading` alone decides whether a mark could be one. A line in which it could is refused:
//
//   0 1.180 35 20     It could also be a decimal point.
//   0;1,180;35;20     It could also be a decimal comma. `cells_of` leaves it in, so it's no number.
//   0,1,180.00,35,20  It could also part two cells, and so could a space in its place.
import ./columns { Column, Problem, is_station_sized, station_from }

// Returns the number without its first `mark`, if three digits follow that, and the column would
// take the whole as thousands.
pub fn reading(number: Str, mark: u8, column: Column) -> Text? {
  (head, some(tail)) = number.cut(mark) else return none
  is_grouped =
    (head.to_int() else 0) != 0 and tail.size == 3 and tail.bytes.all(it => it.is_digit())
  if is_grouped and column.takes("{head}{tail}") { "{head}{tail}" } else { none }
}

pub fn refuse_if_in_doubt(line: Str, cells: [Text]) {
  if not is_station_sized(cells) { return }
  if doubtful_point(cells) is some((cell, in_thousands)) {
    as_decimal = cell.to_float() else panic("a cell that its column takes is a number")
    fail Problem {
      message: "“{cell}” could be {as_decimal} or {in_thousands}, so write it as one of those.",
    }
  }

  if doubtful_separator(line, cells) is some(number) {
    fail Problem {
      message: "“{number}” could be one number or two, so put tabs or semicolons between the cells.",
    }
  }
}

// Only these can be as much as a thousand.
const large_columns = [Column.distance, :ground]

// Returns the first cell that its column would take in both ways, and its reading as thousands.
fn doubtful_point(cells: [Text]) -> (Text, Text)? {
  for column in large_columns {
    cell = column.cell(cells)
    if reading(cell, '.', column) is some(other) and column.takes(cell) { return (cell, other) }
  }

  none
}

// A slope with decimals may really be a ground height that a mark has pushed along. Returns the
// number with that mark, if the line is a station both with and without it.
fn doubtful_separator(line: Str, cells: [Text]) -> Text? {
  has_decimal_slope = [Column.left, :right].any(it => it.cell(cells).has('.'))
  if not has_decimal_slope or not is_station(cells) { return none }
  for column in large_columns {
    joined = rejoined(cells, column) else continue

    // The ground may have a mark as well as the distance.
    if not is_station(joined) and not is_station(rejoined(joined, :ground) else []) { continue }
    for mark in [",", " "] {
      number = cells[Int(column)..Int(column) + 2].join(mark)
      if line.contains(number) { return number }
    }
  }

  none
}

// Returns the cells with this column's joined to the next, if they could be a number in thousands.
fn rejoined(cells: [Text], column: Column) -> List<Text>? {
  at = Int(column)
  (head, tail) = (cells[at], cells[at + 1])
  _ = try reading("{head}.{tail.cut('.').0}", '.', column)
  cells[..at] + ["{head}{tail}"] + cells[at + 2..]
}

fn is_station(cells: [Text]) -> Bool {
  _ = station_from(cells, 0) catch _ { return false }
  doubtful_point(cells) is none
}
