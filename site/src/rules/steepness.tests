import ./survey { Grade }

fn legs_at(grades: [Grade]) -> List<Leg> {
  List.filled_by(grades.size, at => Leg { first: at * 2, last: at * 2 + 2, grade: grades[at] })
}

test "each limit holds in its own direction, and a leg may be just as steep" {
  legs = legs_at([3, 3.1, 0, -0.1])
  expect grade_warnings(legs, Design { steepest_climb: 3 }) == [:too_steep(legs[1])]
  expect grade_warnings(legs, Design { steepest_descent: 0 }) == [:too_steep(legs[3])]
  expect grade_warnings(legs_at([each(25, -25)]), Design {}).is_empty()
}

test "a break is a crest if the grade falls by over 10 points, even on a road that still climbs" {
  expect grade_warnings(legs_at([25, 15, 4.9, -25, -15, -4.9]), Design {})
    == [:crest(4, 10.1), :crest(6, 29.9), :sag(10, 10.1)]
}
