// Reads stations that were pasted from a spreadsheet or typed as lines of text.
import unicode
import ./rules/survey {
  Distance, Grade, Ground, Hundredths, RockDepth, SideSlope, Station, Survey, Tenths,
}

// A sentence for the person who pasted the text.
pub data Problem { message: Text }

// Each line has a distance, a ground height, two side slopes, and perhaps a depth to rock and a new
// grade. Blank lines are skipped, and so is a first row of headings, unless it contradicts that.
pub fn read_stations(text: Str) -> Survey {
  var stations = List<Station>(), is_first = true
  for index, line in text.replace("−", "-").lines() {
    cells = cells_of(line)
    if cells.is_empty() { continue }
    if replace(edit is_first, false) and are_headings(cells) {
      heading = first_misplaced(headings_of(line)) else continue
      fail Problem {
        message: "Line {index + 1}: “{heading}” is over the wrong column. The order has to be distance, ground, left slope, right slope, depth to rock and new grade.",
      }
    }

    station = station_from(cells, index) catch problem {
      fail Problem { message: "Line {index + 1}: {problem.message}" }
    }

    stations.push(station)
  }

  Survey.of(stations) catch refusal { fail Problem { message: refusal.message() } }
}

// Headings may have a number or two in them, as in "Slope 1". A line with more could be a station
// that's written in a way that can't be read, and that mustn't be skipped.
fn are_headings(cells: [Text]) -> Bool {
  not cells.any(cell => Hundredths.read(cell) is not none)
    and cells.sum(cell => runs_of_digits(cell)) <= 2
}

fn runs_of_digits(cell: Str) -> Int {
  var runs = 0
  for at, byte in cell.bytes {
    if byte.is_digit() and (at == 0 or not cell[at - 1].is_digit()) { runs += 1 }
  }

  runs
}

// A heading that has one of these words belongs over that column, counting from 0. The earliest
// here counts, so that "Left grade" is a side slope.
const column_words: List<(Text, Int)> = [("left", 2), ("right", 3), ("rock", 4), ("grade", 5)]

fn first_misplaced(headings: [Text]) -> Text? {
  // Where only spaces part the headings, there's no telling where each one ends.
  if headings.size == 1 { return none }
  for column, heading in headings {
    words = words_of(heading)
    (_, proper) = column_words.first_where(it => words.has(it.0)) else continue
    if column != proper { return heading }
  }

  none
}

// A heading may have a separator in it, between quotes.
fn headings_of(line: Str) -> List<Text> {
  var headings: List<Text> = [""]
  pieces = line.trim_end().split('"').list()
  unquoted = pieces.chunks(2).map(pair => pair[0]).join("")
  separator = "\t;".bytes.first_where(it => unquoted.has(it)) else ','
  for index, piece in pieces {
    parts = if index % 2 == 0 { piece.split(separator).list() } else { [piece] }
    headings[headings.size - 1].add(parts[0])
    for part in parts[1..] { headings.push(part) }
  }

  headings.map(heading => Text(heading.trim()))
}

fn words_of(heading: Str) -> List<Text> {
  var words: List<Text> = [""]
  for char in heading.lower_ascii().chars {
    if unicode.is_letter(char) { words[words.size - 1].push_char(char) } else { words.push("") }
  }

  words
}

// Between tabs or semicolons a comma is a decimal mark, and elsewhere it separates the cells.
fn cells_of(line: Str) -> List<Text> {
  var cells = if line.has('\t') or line.has(';') {
    line.replace(";", "\t").split('\t').list().map(cell => with_decimal_point(cell.trim()))
  } else if line.has(',') {
    between_commas(line)
  } else {
    line.split(' ').list().filter(cell => not cell.is_empty()).map(cell => Text(cell))
  }

  while cells.last() == "" { _ = cells.pop() }

  cells
}

// Where the cells are set apart as in "0, 1,180", a comma with a digit straight after it is part of
// a number, which is left to be refused.
fn between_commas(line: Str) -> List<Text> {
  is_spaced = line.trim().contains(", ")
  var cells = List<Text>()
  for piece in line.split(',') {
    if is_spaced and cells.size > 0 and piece.size > 0 and piece[0].is_digit() {
      cells[cells.size - 1].add(",{piece.trim()}")
    } else {
      cells.push(piece.trim())
    }
  }

  cells
}

// A comma with three digits after it may mark thousands, so it's left to be refused.
fn with_decimal_point(cell: Str) -> Text {
  (whole, some(fraction)) = cell.cut(',') else return cell
  if (fraction.strip_suffix("%") else fraction).size <= 2 { "{whole}.{fraction}" } else { cell }
}

fn station_from(cells: [Text], id: Int) -> Station {
  if not (4 <= cells.size <= 6) {
    fail Problem {
      message: "it needs 4 numbers, 5 with a depth to rock or 6 with a new grade, and it has {cells.size}.",
    }
  }

  refuse_if_ambiguous(cells[0], cell => distance_from(cell) is not none)
  refuse_if_ambiguous(cells[1], cell => ground_from(cell) is not none)
  distance =
    distance_from(cells[0]) else fail unlike(cells[0], "a distance from 0 to 2000 m, to a tenth")
  ground =
    ground_from(cells[1]) else fail unlike(cells[1], "a height from -500 to 5000 m, to a hundredth")
  left = slope_from(cells[2]) else fail unlike(cells[2], "a whole percentage from -200 to 200")
  right = slope_from(cells[3]) else fail unlike(cells[3], "a whole percentage from -200 to 200")
  var station = Station { id, distance, ground, left, right }
  if cells.get(4) is some(cell) and not cell.is_empty() {
    station.rock = rock_from(cell) else fail unlike(cell, "a depth from 0 to 30 m, to a hundredth")
  }

  if cells.get(5) is some(cell) {
    station.new_grade =
      grade_from(cell) else fail unlike(cell, "a grade from -25 to 25%, to a tenth")
  }

  station
}

// Many countries write a thousand as 1.000, so such a cell is refused if it would fit either way.
fn refuse_if_ambiguous(cell: Str, fits: fn(Str) -> Bool) {
  (whole, some(fraction)) = cell.cut('.') else return
  as_thousands = "{whole}{fraction}"
  is_grouped =
    (whole.to_int() else 0) != 0 and fraction.size == 3 and fraction.bytes.all(it => it.is_digit())
  if is_grouped and fits(cell) and fits(as_thousands) {
    as_decimal = cell.to_float() else panic("a cell that fits is a number")
    fail Problem {
      message: "“{cell}” could be {as_decimal} or {as_thousands}, so write it as one of those.",
    }
  }
}

fn distance_from(cell: Str) -> Distance? { Distance.of(try Tenths.read(cell)) }

fn ground_from(cell: Str) -> Ground? { Ground.of(try Hundredths.read(cell)) }

fn slope_from(cell: Str) -> SideSlope? {
  SideSlope.of(try (cell.strip_suffix("%") else cell).to_int())
}

fn rock_from(cell: Str) -> RockDepth? { RockDepth.of(try Hundredths.read(cell)) }

fn grade_from(cell: Str) -> Grade? { Grade.of(try Tenths.read(cell.strip_suffix("%") else cell)) }

fn unlike(cell: Str, wanted: Str) -> Problem { Problem { message: "“{cell}” isn't {wanted}." } }
