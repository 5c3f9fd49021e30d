// Fits each leg's grade to the ground.
must only panic explicitly

import ./design { Design, GradeLimit }
import ./grades { legs_of }
import ./road { Road }
import ./survey { Distance, Grade, Ground, Station, Survey, Tenths }
import ./textbook
import ./volumes { RoadHeight }

pub fn fitted(road: Road) -> Road {
  claim never panics
  claim terminates

  // No leg is left steeper than its limit.
  claim every leg in legs_of(result.survey, result.design) {
    not textbook.is_too_steep(leg.grade, road.design)
  }

  // Only the grades change. No break moves, and a held height stays held.
  claim result.held_height == road.held_height
  claim result.design == Design { ..road.design, grade: result.design.grade }
  claim differ_only_in_grades(result.survey, road.survey)

  // The grades come from `grades_for` alone, which a second fit's proof relies on.
  spec wanted = grades_for(road)
  claim result.design.grade == wanted[0] and result.survey.last() == road.survey.last()
  claim every at, grade in wanted {
    if result.survey.stations[at].new_grade is some(new_grade) { new_grade == grade }
  }

  grades = grades_for(road)

  // A break at the last station starts no leg, so it's left as it is.
  var survey = copy road.survey
  for at in 1..grades.size {
    if road.survey.stations[at].new_grade is not none {
      survey = survey.with_new_grade(at, grades[at])
    }
  }

  Road { ..road, survey, design: Design { ..road.design, grade: grades[0] } }
}

spec fn differ_only_in_grades(survey: Survey, other: Survey) -> Bool {
  survey.stations.size == other.stations.size and every at, station in survey.stations {
    station == Station { ..other.stations[at], new_grade: station.new_grade }
      and (station.new_grade is none) == (other.stations[at].new_grade is none)
  }
}

pub proof fn fitting_again_changes_nothing(road: Road) {
  claim fitted(fitted(road)) == fitted(road)

  prove marks_of(fitted(road).survey) == marks_of(road.survey)
  prove grades_for(fitted(road)) == grades_for(road)
}

fn grades_for(road: Road) -> List<Grade> {
  start: RoadHeight = road.held_height else road.survey.first().ground
  grades_over(marks_of(road.survey), start, road.design.climb_limit(), road.design.descent_limit())
}

// All that a fit knows of a station. There's no grade here, so a second fit has the same answer.
data Mark { distance: Distance, ground: Ground, is_break: Bool }

fn marks_of(survey: Survey) -> List<Mark> {
  survey.stations.map(it => Mark {
    distance: it.distance,
    ground: it.ground,
    is_break: it.new_grade is not none,
  })
}

// Returns the grade from each mark to the next.
fn grades_over(
  marks: [Mark],
  start: RoadHeight,
  climb: GradeLimit,
  descent: GradeLimit,
) -> List<Grade> {
  require marks.size >= 2
  proved require every later in 0..marks.size {
    every earlier in 0..later { marks[earlier].distance < marks[later].distance }
  }

  claim result.size == marks.size - 1
  claim every grade in result { -descent <= grade <= climb }

  // `reached` is in tenths of a millimetre, and so is never rounded.
  var grades = List<Grade>(), reached = start.units * 100
  for at in 1..marks.size {
    if not marks[at].is_break and at < marks.size - 1 { continue }
    run = (marks[at].distance - marks[grades.size].distance).units
    aim = Tenths.units(marks[at].ground.units * 100 - reached).div(run, :half_up)
    grade: Grade = aim.clamp(-descent, climb)
    grades.grow_by(at - grades.size, grade)
    reached += run * grade.units
  }

  grades
}
