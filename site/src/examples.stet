// Roads to start from.
import ./rules/design { Design }
import ./rules/road { Road }
import ./rules/survey { Distance, Grade, Ground, RockDepth, SideSlope, Station, Survey }

pub table Example | label: Str {
  spur_and_gully  | "A spur and a gully"
  rolling_bench   | "A rolling bench"
  granite_bluff   | "A granite bluff"
  ridge           | "Over a ridge"
  blank           | "A blank road"
}

// These are the distance, the ground, the left and right slopes, and the depth to rock.
type Row = (Distance, Ground, SideSlope, SideSlope, RockDepth?)

const spur_rows: List<Row> = [
  (0, 412.1, 24, -20, none),
  (20, 414.3, 30, -26, none),
  (40, 416.6, 38, -30, 1.6),
  (60, 417.1, 42, -36, 1.2),
  (80, 416.2, 40, -42, none),
  (100, 416.3, 46, -72, none),
  (120, 418.1, 34, -32, none),
  (140, 420.9, 28, -24, none),
  (160, 422.6, 22, -18, none),
]

const bench_rows: List<Row> = [
  (0, 251.2, -12, 14, none),
  (30, 249.1, -15, 18, none),
  (55, 247.2, -18, 22, none),
  (85, 247.9, -14, 20, none),
  (120, 248.3, -10, 12, none),
  (150, 246.1, -16, 15, none),
  (180, 243.4, -22, 24, none),
  (210, 243.1, -20, 26, none),
  (240, 243.6, -12, 18, none),
]

const bluff_rows: List<Row> = [
  (0, 1180, 35, -30, none),
  (15, 1181.9, 55, -45, 2),
  (30, 1183.6, 90, -70, 0.4),
  (45, 1184.4, 150, -95, 0),
  (60, 1184.6, 110, -85, 0.3),
  (75, 1185, 60, -50, 1.5),
  (90, 1187.8, 40, -30, none),
]

const ridge_rows: List<Row> = [
  (0, 100, 30, -30, none),
  (20, 102, 30, -30, none),
  (40, 103, 30, -30, none),
  (60, 104.9, 30, -30, none),
  (80, 104.2, 30, -30, none),
  (100, 104.1, 30, -30, none),
  (120, 105.6, 30, -30, none),
  (140, 106.4, 30, -30, none),
]

const blank_rows: List<Row> = [(0, 100, 0, 0, none), (20, 100, 0, 0, none)]

pub fn Example.road(self) -> Road {
  match self {
    :spur_and_gully => road_from(spur_rows, Design { grade: 6 })
    :rolling_bench =>
      road_from(bench_rows, Design { width: 5.5, grade: -3, cut_angle: 45, shrink: 20 })
    :granite_bluff => road_from(bluff_rows, Design { width: 4, grade: 8, shrink: 10, swell: 40 })
    :ridge => road_from(ridge_rows, Design { grade: 8 }, breaks: [(60, -2), (100, 6)])
    :blank => road_from(blank_rows, Design {})
  }
}

fn road_from(rows: [Row], design: Design, breaks: [(Distance, Grade)] = []) -> Road {
  stations = List.filled_by(rows.size, id => {
    (distance, ground, left, right, rock) = rows[id]
    new_grade = breaks.first_where(it => it.0 == distance).map(it => it.1)
    Station { id, distance, ground, left, right, rock, new_grade }
  })

  survey = Survey.of(stations) catch _ { panic("an example's stations make a survey") }
  Road { survey, design }
}
