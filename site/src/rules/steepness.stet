// Finds the legs that are too steep, and the breaks that are too sharp.
must only panic explicitly

import ./design { Design }
import ./grades { Leg }
import ./survey { Tenths }
import ./textbook

// A break that changes the grade by more points than this needs a vertical curve.
const sharpest_break: Tenths = 10

// `at` is the break's position in the survey.
pub type GradeWarning =
  | crest(at: Size, change: Tenths)
  | sag(at: Size, change: Tenths)
  | too_steep(Leg)

// They're in order along the road, with a break before the leg that it starts.
pub fn grade_warnings(legs: [Leg], design: Design) -> List<GradeWarning> {
  // No leg that's over its limit is missed, and nor is a change of over 10 points.
  claim every leg in legs {
    result.has(:too_steep(leg)) == textbook.is_too_steep(leg.grade, design)
  }

  claim every later in 1..legs.size {
    (at, change) = (legs[later].first, legs[later].grade - legs[later - 1].grade)
    (change >= -10 or result.has(:crest(at, -change)))
      and (change <= 10 or result.has(:sag(at, change)))
  }

  var warnings = List<GradeWarning>()
  for index, leg in legs {
    if index > 0 {
      change = leg.grade - legs[index - 1].grade
      if -change > sharpest_break { warnings.push(:crest(leg.first, -change)) }
      if change > sharpest_break { warnings.push(:sag(leg.first, change)) }
    }

    if not (-design.descent_limit() <= leg.grade <= design.climb_limit()) {
      warnings.push(:too_steep(leg))
    }
  }

  warnings
}
