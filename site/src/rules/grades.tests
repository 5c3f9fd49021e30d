import ../helpers { ridge_road, with_breaks, zigzag_road }
import ./road { Road }

fn heights(road: Road, start: RoadHeight) -> List<Hundredths> {
  levels_of(road.survey, road.design).map(level => height_after(start, level.rise))
}

test "a grade holds until the next break, and a break at the last station does nothing" {
  road = each(ridge_road(), with_breaks(ridge_road(), [(60, -2), (100, 6), (140, -25)]))
  expect heights(road, 99.99) == [99.99, 101.59, 103.19, 104.79, 104.39, 103.99, 105.19, 106.39]
}

test "no rounding builds up over 199 legs" { expect heights(zigzag_road(), 100).last() == 119.65 }

test "a height is rounded once, and half a centimetre of rise or fall counts as a whole one" {
  expect [49, 50, -49, -50].map(rise => height_after(100, rise)) == [100, 100.01, 100, 99.99]
}

test "each break starts a leg, even with the same grade, unless it's at the last station" {
  road = with_breaks(ridge_road(), [(20, 8), (120, 0), (140, -25)])
  expect legs_of(road.survey, road.design) == [
    Leg { first: 0, last: 1, grade: 8 },
    Leg { first: 1, last: 6, grade: 8 },
    Leg { first: 6, last: 7, grade: 0 },
  ]
}
