// How the road climbs and falls. Its grade changes only at a break, which is a station with a new
// grade.
must only panic explicitly

import ./design { Design }
import ./survey { Distance, Grade, Hundredths, Survey }
import ./textbook
import ./volumes { RoadHeight }

// What the road has gained since its first station, in tenths of a millimetre. A tenth of a metre
// at a tenth of a percent is just one of those, so no rounding builds up along the road.
pub type Rise = Int where -5_000_000 <= it <= 5_000_000

// The road at a station. `grade` is the one that it leaves by, or would if the road went on.
pub data Level { rise: Rise, grade: Grade }

pub fn levels_of(survey: Survey, design: Design) -> List<Level> {
  claim never panics
  claim terminates

  // The road has no step: each station's rise is exactly that of the grades before it.
  claim result.size == survey.stations.size
  claim every at, level in result {
    level.rise == textbook.rise(survey, at, design)
      and level.grade == textbook.grade_from(survey, at, design)
  }

  var levels: List<Level> = [Level { rise: 0, grade: design.grade }]
  for later in 1..survey.stations.size {
    (station, behind) = (survey.stations[later], levels[later - 1])
    run = station.distance - survey.stations[later - 1].distance
    levels.push(Level {
      rise: behind.rise + run.units * behind.grade.units,
      grade: station.new_grade else behind.grade,
    })
  }

  levels
}

// Beyond the road's ends, its end legs run on.
pub fn rise_at(survey: Survey, design: Design, distance: Distance) -> Rise {
  claim every at in 0..survey.stations.size - 1 {
    (from, to) = (survey.stations[at].distance, survey.stations[at + 1].distance)
    if (at == 0 or from <= distance) and (distance < to or at == survey.stations.size - 2) {
      result
        == textbook.rise(survey, at, design)
          + (distance.units - from.units) * textbook.grade_from(survey, at, design).units
    }
  }

  starts = survey.stations[..survey.stations.size - 1]
  behind = starts.find_last_where(station => station.distance <= distance) else 0
  level = levels_of(survey, design)[behind]
  level.rise + (distance - starts[behind].distance).units * level.grade.units
}

// Returns the height that a road reaches from `start`, to the centimetre.
pub fn height_after(start: RoadHeight, rise: Rise) -> Hundredths {
  claim (result.units * 100 - (start.units * 100 + rise)).abs() <= 50

  start + Hundredths.units(rise).div(100, :half_up)
}

// A length of road with one grade. Its ends are given by their positions in the survey.
pub data Leg { first: Size, last: Size, grade: Grade }

// The legs cover the road from end to end. Each runs from one break to the next, and has the grade
// that the road has all along it.
pub spec fn are_true_legs(legs: [Leg], survey: Survey, design: Design) -> Bool {
  legs.size > 0
    and legs[0].first == 0
    and legs[legs.size - 1].last == survey.stations.size - 1
    and (every later in 1..legs.size { legs[later - 1].last == legs[later].first })
    and every leg in legs { leg.is_true(survey, design) }
}

spec fn Leg.is_true(self, survey: Survey, design: Design) -> Bool {
  @first < @last < survey.stations.size
    and (@first == 0 or survey.stations[@first].new_grade is not none)
    and every at in @first..@last {
      textbook.grade_from(survey, at, design) == @grade
        and (at == @first or survey.stations[at].new_grade is none)
    }
}

// A break at the last station starts no leg.
pub fn legs_of(survey: Survey, design: Design) -> List<Leg> {
  claim are_true_legs(result, survey, design)

  end = survey.stations.size - 1
  var legs = List<Leg>(), first: Size = 0, grade = design.grade
  for at in 1..end {
    new_grade = survey.stations[at].new_grade else continue
    legs.push(Leg { first, last: at, grade })
    (first, grade) = (at, new_grade)
  }

  legs.push(Leg { first, last: end, grade })
  legs
}
