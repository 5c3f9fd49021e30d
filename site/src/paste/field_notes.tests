import random
import ../helpers { without_ids }
import ../rules/survey { Distance, Ground, Hundredths, Tenths }

test "tabs, semicolons, commas and spaces all separate the cells" {
  text = each(
    "Station\tGround\tLeft\tRight\tRock\r\n0\t412.1\t24%\t-20%\t\r\n20.5\t414\t30\t-26\t1.5\r\n",
    "0;412,1;24;-20;\n20,5;414;30;−26;1,5",
    "0, 412.10, 24, -20,\n20.5, 414, +30, -26, 1.5",
    "0,412.1,24,-20, \n20.5, 414, 30,-26, 1.5",
    "  0  412.1  24  -20\n20.5 414 30 -26 1.5\n\n",
  )
  expect without_ids(read_stations(text)) == [
    Station { id: 0, distance: 0, ground: 412.1, left: 24, right: -20 },
    Station { id: 0, distance: 20.5, ground: 414, left: 30, right: -26, rock: 1.5 },
  ]
}

fn problem_with(text: Str) -> Text {
  _ = read_stations(text) catch problem { return problem.message }
  "none"
}

test "a mistake is pointed to by its line" {
  expect problem_with("0 100 0 0\n\n20 100 0")
    == "Line 3: it needs 4 numbers, 5 with a depth to rock or 6 with a new grade, and it has 3."
  expect problem_with("0 100 0 0\n20 100 0 250")
    == "Line 2: “250” isn't a whole percentage from -200 to 200."
  expect problem_with("0 100 0 0\n0 101 0 0") == "There can't be two stations at 0.0 m."
  expect problem_with("") == "A road needs at least two stations."
}

test "a slip in the first row doesn't pass for a heading" {
  expect problem_with("O 100 0 0\n20 100 0 0\n40 100 0 0")
    .starts_with("Line 1: “O” isn't a distance")
}

test "thousands aren't taken for decimals, and an empty cell doesn't shift the rest" {
  expect problem_with("0\t1,200\t0\t0\n20\t1,201\t0\t0")
    .starts_with("Line 1: “1,200” isn't a height")
  expect problem_with("0\t100\t\t5\t1\n20\t100\t0\t0").starts_with("Line 1: “” isn't a whole")
}

test "a first row that's written in a way that can't be read doesn't pass for headings" {
  first = each("0 412,5 24 -20", "0m 412.5m 24% -20%", `"0","412.5","24","-20"`)
  expect problem_with("{first}\n20 414 30 -26\n40 415 30 -26").starts_with("Line 1: ")
}

test "headings may name a datum, or number their slopes" {
  headings = each("Station\tGround (NAVD88)\tLeft\tRight", "Station,Ground,Slope 1,Slope 2")
  expect read_stations("{headings}\n0 412 24 -20\n20 414 30 -26").stations.size == 2
}

test "a point that may mark thousands isn't taken for a decimal point" {
  expect problem_with("900;412;24;-20\n1.000;414,5;30;-26")
    == "Line 2: “1.000” could be 1 or 1000, so write it as one of those."
  expect problem_with("0\t1.180\t24\t-20\n20\t1.190\t30\t-26")
    == "Line 1: “1.180” could be 1.18 or 1180, so write it as one of those."
}

test "three decimals are read where they can't be thousands" {
  stations = read_stations("0.000 412.100 24 -20 1.500\n2.500 0.250 30 -26").stations
  expect stations.map(it => "{it.distance} {it.ground}") == ["0.0 412.10", "2.5 0.25"]
  expect stations[0].rock == 1.5
  expect read_stations("0 1.2e2 0 0\n20 120 0 0").first().ground == 120
}

test "between commas with spaces, a comma inside a number doesn't shift the rest" {
  expect problem_with("0, 1,180, 35, 20\n20, 1,182, 30, 26")
    .starts_with("Line 1: “1,180” isn't a height")
  expect problem_with("0, 41,5, 35, 20\n20, 42,5, 30, 26")
    .starts_with("Line 1: “41,5” isn't a height")
}

test "a sixth cell is a new grade, after a depth to rock that may be empty" {
  text = each(
    "0,100,30,-30,,5\n60,103,30,-30,1.5,-4.5\n100,101,30,-30",
    "0, 100, 30, -30, , 5\n60, 103, 30, -30, 1.5, -4.5\n100, 101, 30, -30, ,",
    "0\t100\t30\t-30\t\t+5%\n60;103;30;-30;1,5;−4,5%\n100\t101\t30\t-30\t\t",
    "0;100;30;-30;;5,00%\n60 103 30 -30 1.5 -4.50%\n100 101 30 -30",
  )
  stations = read_stations(text).stations
  expect stations.map(it => it.new_grade) == [5, -4.5, none]
  expect stations.map(it => it.rock) == [none, 1.5, none]
}

test "a new grade that's too steep or too fine is refused, and so is a seventh cell" {
  grade = each("25.1", "-25.1", "2.55")
  expect problem_with("0,100,0,0\n20,100,0,0,,{grade}")
    == "Line 2: “{grade}” isn't a grade from -25 to 25%, to a tenth."
  expect problem_with("0,100,0,0\n20,100,0,0,,,5").ends_with("and it has 7.")
}

table Separator   | text: Str {
  tab             | "\t"
  semicolon       | ";"
  comma           | ","
  comma_and_space | ", "
  space           | " "
  hard_space      | "\u{a0}"
}

type Dressing = bare | with_units | quoted

// One of the ways in which a person or a spreadsheet might write a line.
data Notation {
  separator: Separator = :space,
  has_decimal_comma: Bool = false,
  marks_thousands: Bool = false,
  drops_zeros: Bool = false,
  dressing: Dressing = :bare,
}

fn Notation.line(self, station: Station) -> Text {
  var cells: List<(Text, Str)> = [
    ("{station.distance}", "m"),
    ("{station.ground}", "m"),
    ("{station.left}", "%"),
    ("{station.right}", "%"),
  ]
  if station.rock is some(depth) { cells.push(("{depth}", "m")) }
  var written = cells.map(((number, unit)) => @cell(number, unit))
  if station.new_grade is some(grade) {
    if station.rock is none { written.push("") }
    written.push(@cell("{grade}", "%"))
  }

  // Spaces have no way to write an empty cell.
  written.join(if @separator == :space and written.has("") { "\t" } else { @separator.text })
}

fn Notation.cell(self, number: Str, unit: Str) -> Text {
  (thousands_mark, decimal_mark) = if @has_decimal_comma { (".", ",") } else { (",", ".") }
  (whole, fraction) = number.cut('.')
  var marked = Text(whole)
  if @marks_thousands and whole.to_int() is some(size) and size >= 1000 {
    marked = size.with_commas().replace(",", thousands_mark)
  }

  if fraction is some(digits) and not (@drops_zeros and digits.to_int() == 0) {
    marked.add("{decimal_mark}{digits}")
  }

  match @dressing {
    :bare => marked
    :with_units => "{marked}{unit}"
    :quoted => "\"{marked}\""
  }
}

// With decimal commas between bare commas, a station's slopes can pass for a depth and a grade.
fn Notation.writes_six_columns_for_four(self, station: Station) -> Bool {
  has_four = station.rock is none and station.new_grade is none
  slopes_fit = 0 <= station.left <= 30 and -25 <= station.right <= 25
  @separator == :comma and @has_decimal_comma and @dressing == :bare and has_four and slopes_fit
}

test "each bare comma separates two cells, even where it might be a decimal mark" {
  expect read_stations("20,5,100,50,24,-20\n40,100,0,0").first()
    == Station { id: 0, distance: 20, ground: 5, left: 100, right: 50, rock: 24, new_grade: -20 }
}

// Any notation may be refused, but no station may be lost or changed.
fn expect_read_or_refused(stations: [Station], notation: Notation) {
  // Nobody could tell whether 0,1,180,35,20 is four numbers or five.
  has_commas = notation.has_decimal_comma or notation.marks_thousands
  if notation.separator == :comma and has_commas and notation.drops_zeros { return }

  meant = Survey.of(stations) catch _ { return }
  for odd_line in 0..stations.size {
    if notation.writes_six_columns_for_four(stations[odd_line]) { continue }
    lines = List.filled_by(
      stations.size,
      at => (if at == odd_line { notation } else { Notation {} }).line(stations[at]),
    )
    survey = read_stations(lines.join("\n")) catch _ {
      expect notation != Notation {}
      continue
    }

    expect without_ids(survey) == without_ids(meant)
  }
}

test "a paste is read as it was meant, or refused" (stations: [Station; 3], notation: Notation) {
  expect_read_or_refused(stations, notation)
}

// Round numbers are the likeliest to pass for something else, and are seldom generated.
test "a paste of round numbers is read as it was meant, or refused" (notation: Notation) {
  for distance in [900, 1000, 1020, 1100] {
    for ground in [Ground(41.5), 412, 1180, 2000] {
      first = Station { id: 0, distance: Distance(distance), ground, left: 35, right: 20 }
      expect_read_or_refused([first, Station { ..first, distance: 0, rock: 1.5 }], notation)
    }
  }
}

const two_stations = "0,100,20,-30\n20,101,20,-30"
const two_with_rock = "0,100,20,-30,2\n20,101,20,-30,2"

fn misplaced(heading: Str) -> Text {
  "Line 1: “{heading}” is over the wrong column. The order has to be distance, ground, left slope, right slope, depth to rock and new grade."
}

test "a paste is refused if a heading contradicts its column" {
  expect problem_with("Distance,Ground,RIGHT,Left\n{two_stations}") == misplaced("RIGHT")
  expect problem_with("Distance,Ground,Left,Right,Grade\n{two_with_rock}") == misplaced("Grade")
  expect problem_with("No,Distance,Ground,Left,Right\n1,0,100,20,20\n2,20,101,20,20")
    == misplaced("Left")
}

test "a heading with several column words goes by the earliest of left, right, rock and grade" {
  text = "Distance,Ground,Left grade,Right grade,Depth to rock\n{two_with_rock}"
  expect read_stations(text).stations.map(it => (it.left, it.right, it.rock))
    == [(20, -30, 2), (20, -30, 2)]
}

test "headings aren't checked if they have no column's word, or if only spaces part them" {
  headings = each(
    "Chainage,Level,L,R",
    "Bedrock datum,Subgrade,Upright,Dégrade",
    "Distance Ground Left slope Right slope",
    "Distance Ground Right Left\t",
  )
  expect read_stations("{headings}\n{two_stations}").stations
    == read_stations("\n{two_stations}").stations
}

// Every column would take each of these readings, so only the headings can show a swap.
const headed_columns: List<(Int, List<Text>)> = [
  (11, ["Left", "left_slope", "Slope, LEFT (%)", "Grade to the left", "Left (right is next)"]),
  (12, ["Right", "RIGHT%", "Slope; right", "Rock on the right"]),
  (13, ["Rock", "Depth to “rock”", "Grade of ROCK"]),
  (14, ["Grade", "New grade (%)", "grade/%"]),
]

test "a paste is taken only if each reading lands in the entry that its heading names" (seed: u32) {
  separator = each(",", ", ", ";", "\t")
  var chance = random.new(seed), columns = List<(Int, Text)>()
  for (reading, spellings) in headed_columns[..2 + chance.below(3)] {
    columns.push((reading, spellings[chance.below(spellings.size)]))
  }

  // The first two headings aren't checked, so they stay in order. They may be pushed along.
  if chance.below(2) == 0 { chance.shuffle(edit columns) }
  first = if chance.below(4) == 0 { chance.below(columns.size + 1) } else { 0 }
  columns.insert(first, (9, "Distance"))
  columns.insert(first + 1, (10, "Ground"))

  // A spreadsheet puts quotes round a heading that has a separator in it.
  headings = columns.map(it => if it.1.has(',') or it.1.has(';') { "\"{it.1}\"" } else { it.1 })
  row = columns.map(it => "{it.0}").join(separator)
  text = "{headings.join(separator)}\n{row}\n20,100,0,0"
  if columns.find_where(it => it.0 > 10 and columns[it.0 - 9].0 != it.0) is some(at) {
    expect problem_with(text) == misplaced(columns[at].1)
  } else {
    station = read_stations(text).first()
    expect (station.distance, station.ground, station.left, station.right) == (9, 10, 11, 12)
    expect station.rock == if columns.size > 4 { 13 } else { none }
    expect station.new_grade == if columns.size > 5 { 14 } else { none }
  }
}

test "zeros at the end of a pasted number's decimals make no difference" {
  text = each(
    "0,100.00,10.00,-10.00\n20.00,101.00,10.0,-10.0",
    "0,000;100,000;10,000%;-10,00\n20,000\t101,0000\t10,0\t-10,000",
  )
  expect read_stations(text).stations == read_stations("0,100,10,-10\n20,101,10,-10").stations
}

test "a slope that's really too fine is refused" {
  slope = each("10.5", "10.50", "10.001")
  expect problem_with("0,100,{slope},0\n20,100,0,0")
    == "Line 1: “{slope}” isn't a whole percentage from -200 to 200."
}

type Places = Int where 1 <= it <= 6

// Returns the number with at least this many places.
fn padded(number: Str, places: Places, mark: Str) -> Text {
  (whole, fraction) = number.cut('.')
  "{whole}{mark}{(fraction else "").pad_end(places, fill: '0')}"
}

test "with any number of places, a paste is read alike, unless a cell could be a thousand times more" (
  station: Station,
  places: [Places; 6],
  is_small: Bool,
) {
  (separator, mark) = each((" ", "."), (",", "."), ("\t", "."), ("\t", ","), (";", ","))

  // Only small numbers could be thousands, and they're seldom generated.
  distance = if is_small { Tenths.units(station.distance.units % 30) } else { station.distance }
  ground = if is_small { Hundredths.units(station.ground.units % 600) } else { station.ground }
  numbers = [
    "{distance}",
    "{ground}",
    "{station.left}",
    "{station.right}",
    "{station.rock else 1.5}",
    "{station.new_grade else -2}",
  ]
  other = if distance == 50 { "60 100 0 0" } else { "50 100 0 0" }
  cells = List.filled_by(6, column => padded(numbers[column], places[column], mark))
  text = "{cells.join(separator)}\n{other}"
  if (places[0] == 3 and 1 <= distance <= 2) or (places[1] == 3 and 1 <= ground <= 5) {
    expect problem_with(text).starts_with("Line 1: ")
  } else {
    expect read_stations(text).stations == read_stations("{numbers.join(" ")}\n{other}").stations
  }
}

test "a ground that a thousands mark has pushed along isn't taken for a slope with decimals" {
  (line, number) = each(
    ("900.0,1,180.00,35,20", "1,180.00"),
    ("900.0 1 180.00 35 20", "1 180.00"),
    ("1,020.0,100.00,35,20", "1,020.0"),
    ("1,020.0,1,180.00,25,-20", "1,020.0"),
  )
  expect problem_with("{line}\n0 100 0 0")
    == "Line 1: “{number}” could be one number or two, so put tabs or semicolons between the cells."
}

test "a line with decimals in a slope is taken if it can be read in only one way" {
  line =
    each("900;1;180.00;35;20", "900, 1, 180.00, 35, 20", "900,1,180.00,35", "900,1,180.00,35,,5")
  expect read_stations("{line}\n0 100 0 0").last().left == 180
}

test "between semicolons, a comma is a decimal mark unless it could mark thousands" {
  expect read_stations("0;100;0;0\n2,500;101;0;0").last().distance == 2.5
  expect problem_with("0;100;0;0\n1,200;101;0;0")
    == "Line 2: “1,200” isn't a distance from 0 to 2000 m, to a tenth."
}

test "semicolons settle a line that bare commas leave in doubt" {
  line = "1;100.00;10.00;-10.00;2"
  station = read_stations("0;100;0;0\n{line}").last()
  expect station.distance == 1 and station.rock == 2
  expect problem_with("0;100;0;0\n{line.replace(";", ",")}")
    == "Line 2: “1,100.00” could be one number or two, so put tabs or semicolons between the cells."
}
