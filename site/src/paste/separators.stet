// Splits a line into a station's cells, or into headings. Both pick a separator in the same way,
// and these differences between them are meant:
//
// - A heading may have a separator in it, between quotes. A cell with a quote is no number.
// - Between tabs, a heading may have a semicolon in it. In a station's line, both part the cells.
// - A heading may have spaces in it, so those part only cells. A tab at the end parts no headings.
// - Only a cell's comma may be a decimal mark.
import ../rules/survey { Hundredths }
import ./columns { Column, without_percent }
import ./thousands

// Returns the first of these that the text has. With none of them, its cells are parted by spaces.
fn separator_of(text: Str) -> u8? { "\t;,".bytes.first_where(it => text.has(it)) }

// Empty cells at the end are left off, and a decimal comma is given as a point.
pub fn cells_of(line: Str) -> List<Text> {
  var cells = match separator_of(line) {
    none => line.split(' ').list().filter(cell => not cell.is_empty()).map(cell => Text(cell))
    some(',') => between_commas(line)
    else => between_tabs(line.replace(";", "\t"))
  }

  while cells.last() == "" { _ = cells.pop() }

  cells
}

// Where the cells are set apart as in "0, 1,180", a comma with a digit straight after it isn't a
// separator. It stays in its cell, which is then refused.
fn between_commas(line: Str) -> List<Text> {
  is_spaced = line.trim().contains(", ")
  var cells = List<Text>()
  for piece in line.split(',') {
    if is_spaced and cells.size > 0 and piece.size > 0 and piece[0].is_digit() {
      cells[cells.size - 1].add(",{piece.trim()}")
    } else {
      cells.push(piece.trim())
    }
  }

  cells
}

fn between_tabs(line: Str) -> List<Text> {
  cells = line.split('\t').list()
  List.filled_by(cells.size, at => with_decimal_point(cells[at].trim(), Column.all.get(at)))
}

// A cell that isn't plainly a number with a decimal comma is left as it was written, to be refused.
fn with_decimal_point(cell: Str, column: Column?) -> Text {
  if column is some(it) and thousands.reading(cell, ',', it) is not none { return cell }
  pointed = cell.replace(",", ".")
  if Hundredths.read(without_percent(pointed)) is none { cell } else { pointed }
}

// Returns none if there's no telling where each heading ends.
pub fn headings_of(line: Str) -> List<Text>? {
  // Every other piece is between quotes.
  pieces = line.trim_end().split('"').list()
  separator = try separator_of(pieces.chunks(2).map(pair => pair[0]).join(""))
  var headings: List<Text> = [""]
  for index, piece in pieces {
    parts = if index % 2 == 0 { piece.split(separator).list() } else { [piece] }
    headings[headings.size - 1].add(parts[0])
    for part in parts[1..] { headings.push(part) }
  }

  headings.map(heading => Text(heading.trim()))
}
