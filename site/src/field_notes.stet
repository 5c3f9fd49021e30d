// Reads stations that were pasted from a spreadsheet or typed as lines of text.
import unicode
import ./rules/survey {
  Distance, Grade, Ground, Hundredths, RockDepth, SideSlope, Station, Survey, Tenths,
}

// A sentence for the person who pasted the text.
pub data Problem { message: Text }

// Each line has a distance, a ground height, two side slopes, and perhaps a depth to rock and a new
// grade. Blank lines are skipped, and so is a first row of headings, unless it contradicts that.
pub fn read_stations(text: Str) -> Survey {
  var stations = List<Station>(), is_first = true
  for index, line in text.replace("−", "-").lines() {
    cells = cells_of(line)
    if cells.is_empty() { continue }
    if replace(edit is_first, false) and are_headings(cells) {
      heading = first_misplaced(headings_of(line)) else continue
      fail Problem {
        message: "Line {index + 1}: “{heading}” is over the wrong column. The order has to be distance, ground, left slope, right slope, depth to rock and new grade.",
      }
    }

    station = station_from(cells, index) catch problem {
      fail Problem { message: "Line {index + 1}: {problem.message}" }
    }

    if split_thousands(line, cells) is some(number) {
      fail Problem {
        message: "Line {index + 1}: “{number}” could be one number or two, so put tabs or semicolons between the cells.",
      }
    }

    stations.push(station)
  }

  Survey.of(stations) catch refusal { fail Problem { message: refusal.message() } }
}

// Headings may have a number or two in them, as in "Slope 1". A line with more could be a station
// that's written in a way that can't be read, and that mustn't be skipped.
fn are_headings(cells: [Text]) -> Bool {
  not cells.any(cell => Hundredths.read(cell) is not none)
    and cells.sum(cell => runs_of_digits(cell)) <= 2
}

fn runs_of_digits(cell: Str) -> Int {
  var runs = 0
  for at, byte in cell.bytes {
    if byte.is_digit() and (at == 0 or not cell[at - 1].is_digit()) { runs += 1 }
  }

  runs
}

// A heading that has one of these words belongs over that column, counting from 0. The earliest
// here counts, so that "Left grade" is a side slope.
const column_words: List<(Text, Int)> = [("left", 2), ("right", 3), ("rock", 4), ("grade", 5)]

fn first_misplaced(headings: [Text]) -> Text? {
  // Where only spaces part the headings, there's no telling where each one ends.
  if headings.size == 1 { return none }
  for column, heading in headings {
    words = words_of(heading)
    (_, proper) = column_words.first_where(it => words.has(it.0)) else continue
    if column != proper { return heading }
  }

  none
}

// A heading may have a separator in it, between quotes.
fn headings_of(line: Str) -> List<Text> {
  var headings: List<Text> = [""]
  pieces = line.trim_end().split('"').list()
  unquoted = pieces.chunks(2).map(pair => pair[0]).join("")
  separator = "\t;".bytes.first_where(it => unquoted.has(it)) else ','
  for index, piece in pieces {
    parts = if index % 2 == 0 { piece.split(separator).list() } else { [piece] }
    headings[headings.size - 1].add(parts[0])
    for part in parts[1..] { headings.push(part) }
  }

  headings.map(heading => Text(heading.trim()))
}

fn words_of(heading: Str) -> List<Text> {
  var words: List<Text> = [""]
  for char in heading.lower_ascii().chars {
    if unicode.is_letter(char) { words[words.size - 1].push_char(char) } else { words.push("") }
  }

  words
}

// Between tabs or semicolons a comma is a decimal mark, and elsewhere it separates the cells.
fn cells_of(line: Str) -> List<Text> {
  var cells = if line.has('\t') or line.has(';') {
    tabbed = line.replace(";", "\t")
    pieces = tabbed.split('\t').list()
    List.filled_by(pieces.size, column => with_decimal_point(pieces[column].trim(), column))
  } else if line.has(',') {
    between_commas(line)
  } else {
    line.split(' ').list().filter(cell => not cell.is_empty()).map(cell => Text(cell))
  }

  while cells.last() == "" { _ = cells.pop() }

  cells
}

// Where the cells are set apart as in "0, 1,180", a comma with a digit straight after it is part of
// a number, which is left to be refused.
fn between_commas(line: Str) -> List<Text> {
  is_spaced = line.trim().contains(", ")
  var cells = List<Text>()
  for piece in line.split(',') {
    if is_spaced and cells.size > 0 and piece.size > 0 and piece[0].is_digit() {
      cells[cells.size - 1].add(",{piece.trim()}")
    } else {
      cells.push(piece.trim())
    }
  }

  cells
}

// A comma that may mark thousands is left to be refused.
fn with_decimal_point(cell: Str, column: Size) -> Text {
  pointed = cell.replace(",", ".")
  is_number = Hundredths.read(without_percent(pointed)) is not none
  if is_number and as_thousands(pointed, column) is none { pointed } else { cell }
}

fn station_from(cells: [Text], id: Int) -> Station {
  if not (4 <= cells.size <= 6) {
    fail Problem {
      message: "it needs 4 numbers, 5 with a depth to rock or 6 with a new grade, and it has {cells.size}.",
    }
  }

  for column, cell in cells { refuse_if_ambiguous(cell, column) }
  distance =
    distance_from(cells[0]) else fail unlike(cells[0], "a distance from 0 to 2000 m, to a tenth")
  ground =
    ground_from(cells[1]) else fail unlike(cells[1], "a height from -500 to 5000 m, to a hundredth")
  left = slope_from(cells[2]) else fail unlike(cells[2], "a whole percentage from -200 to 200")
  right = slope_from(cells[3]) else fail unlike(cells[3], "a whole percentage from -200 to 200")
  var station = Station { id, distance, ground, left, right }
  if cells.get(4) is some(cell) and not cell.is_empty() {
    station.rock = rock_from(cell) else fail unlike(cell, "a depth from 0 to 30 m, to a hundredth")
  }

  if cells.get(5) is some(cell) {
    station.new_grade =
      grade_from(cell) else fail unlike(cell, "a grade from -25 to 25%, to a tenth")
  }

  station
}

fn refuse_if_ambiguous(cell: Str, column: Size) {
  if fits_large_column(cell, column) and as_thousands(cell, column) is some(other) {
    as_decimal = cell.to_float() else panic("a cell that fits is a number")
    fail Problem {
      message: "“{cell}” could be {as_decimal} or {other}, so write it as one of those.",
    }
  }
}

// Many countries write a thousand as 1.000. Returns the cell read like that, if its column would
// take it.
fn as_thousands(cell: Str, column: Size) -> Text? {
  (whole, some(fraction)) = cell.cut('.') else return none
  joined = "{whole}{fraction}"
  is_grouped =
    (whole.to_int() else 0) != 0 and fraction.size == 3 and fraction.bytes.all(it => it.is_digit())
  if is_grouped and fits_large_column(joined, column) { joined } else { none }
}

// A slope with decimals may really be a ground height that a thousands mark has pushed along, as in
// 0,1,180.00,35,20. Returns the number with that mark, if the line is a station that way too.
fn split_thousands(line: Str, cells: [Text]) -> Text? {
  if not cells[2..4].any(cell => cell.has('.')) { return none }
  for column in 0..2 {
    joined = rejoined(cells, column) else continue
    if not is_station(joined) and not is_station(rejoined(joined, 1) else []) { continue }
    for mark in [",", " "] {
      number = cells[column..column + 2].join(mark)
      if line.contains(number) { return number }
    }
  }

  none
}

// Returns the cells with this one joined to the next, if they could be one number in thousands.
fn rejoined(cells: [Text], column: Size) -> List<Text>? {
  (head, tail) = (cells[column], cells[column + 1])
  _ = try as_thousands("{head}.{tail.cut('.').0}", column)
  cells[..column] + ["{head}{tail}"] + cells[column + 2..]
}

fn is_station(cells: [Text]) -> Bool {
  _ = station_from(cells, 0) catch _ { return false }
  true
}

// Only a distance or a ground height can be as much as a thousand.
fn fits_large_column(cell: Str, column: Size) -> Bool {
  (column == 0 and distance_from(cell) is not none)
    or (column == 1 and ground_from(cell) is not none)
}

fn distance_from(cell: Str) -> Distance? { Distance.of(try Tenths.read(cell)) }

fn ground_from(cell: Str) -> Ground? { Ground.of(try Hundredths.read(cell)) }

type Whole = Decimal(0)

fn slope_from(cell: Str) -> SideSlope? {
  SideSlope.of((try Whole.read(without_percent(cell))).units)
}

fn rock_from(cell: Str) -> RockDepth? { RockDepth.of(try Hundredths.read(cell)) }

fn grade_from(cell: Str) -> Grade? { Grade.of(try Tenths.read(without_percent(cell))) }

fn without_percent(cell: Str) -> Str { cell.strip_suffix("%") else cell }

fn unlike(cell: Str, wanted: Str) -> Problem { Problem { message: "“{cell}” isn't {wanted}." } }
