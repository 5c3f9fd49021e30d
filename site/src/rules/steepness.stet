// Finds the legs that are too steep, and the breaks that are too sharp.
must only panic explicitly

import ./design { Design }
import ./grades { Leg }
import ./survey { Tenths }

// A break that changes the grade by more points than this needs a vertical curve.
const sharpest_break: Tenths = 10

// `at` is the break's position in the survey.
pub type GradeWarning =
  | crest(at: Size, change: Tenths)
  | sag(at: Size, change: Tenths)
  | too_steep(Leg)

// They're in order along the road, with a break before the leg that it starts.
pub fn grade_warnings(legs: [Leg], design: Design) -> List<GradeWarning> {
  var warnings = List<GradeWarning>()
  for index, leg in legs {
    if index > 0 {
      change = leg.grade - legs[index - 1].grade
      if -change > sharpest_break { warnings.push(:crest(leg.first, -change)) }
      if change > sharpest_break { warnings.push(:sag(leg.first, change)) }
    }

    if not (-design.descent_limit() <= leg.grade <= design.climb_limit()) {
      warnings.push(:too_steep(leg))
    }
  }

  warnings
}
