// The columns of a paste, and what each of them takes.
import ../rules/survey {
  Distance, Grade, Ground, Hundredths, RockDepth, SideSlope, Station, Tenths,
}

// A sentence for the person who pasted the text.
pub data Problem { message: Text }

// A line has its cells in this order, and may end after the right slope.
pub table Column | wanted: Str {
  distance       | "a distance from 0 to 2000 m, to a tenth"
  ground         | "a height from -500 to 5000 m, to a hundredth"
  left           | "a whole percentage from -200 to 200"
  right          | "a whole percentage from -200 to 200"
  rock           | "a depth from 0 to 30 m, to a hundredth"
  new_grade      | "a grade from -25 to 25%, to a tenth"
}

pub fn Column.cell(self, cells: [Text]) -> Str { cells[Int(self)] }

fn Column.is_given(self, cells: [Text]) -> Bool {
  Int(self) < cells.size and not @cell(cells).is_empty()
}

pub fn Column.takes(self, cell: Str) -> Bool {
  match self {
    :distance => distance_from(cell) is not none
    :ground => ground_from(cell) is not none
    :left | :right => slope_from(cell) is not none
    :rock => rock_from(cell) is not none
    :new_grade => grade_from(cell) is not none
  }
}

pub fn is_station_sized(cells: [Text]) -> Bool { 4 <= cells.size <= 6 }

pub fn station_from(cells: [Text], id: Int) -> Station {
  if not is_station_sized(cells) {
    fail Problem {
      message: "it needs 4 numbers, 5 with a depth to rock or 6 with a new grade, and it has {cells.size}.",
    }
  }

  var station = Station {
    id,
    distance: entry(cells, :distance, distance_from),
    ground: entry(cells, :ground, ground_from),
    left: entry(cells, :left, slope_from),
    right: entry(cells, :right, slope_from),
  }

  if Column.rock.is_given(cells) { station.rock = entry(cells, :rock, rock_from) }
  if Column.new_grade.is_given(cells) { station.new_grade = entry(cells, :new_grade, grade_from) }
  station
}

fn entry<T>(cells: [Text], column: Column, read_cell: fn(Str) -> T?) -> T {
  cell = column.cell(cells)
  read_cell(cell) else fail Problem { message: "“{cell}” isn't {column.wanted}." }
}

fn distance_from(cell: Str) -> Distance? { Distance.of(try Tenths.read(cell)) }

fn ground_from(cell: Str) -> Ground? { Ground.of(try Hundredths.read(cell)) }

type Whole = Decimal(0)

fn slope_from(cell: Str) -> SideSlope? {
  SideSlope.of((try Whole.read(without_percent(cell))).units)
}

fn rock_from(cell: Str) -> RockDepth? { RockDepth.of(try Hundredths.read(cell)) }

fn grade_from(cell: Str) -> Grade? { Grade.of(try Tenths.read(without_percent(cell))) }

pub fn without_percent(cell: Str) -> Str { cell.strip_suffix("%") else cell }
