// Fits each leg's grade to the ground.
must only panic explicitly

import ./design { Design, GradeLimit }
import ./road { Road }
import ./survey { Distance, Grade, Ground, Survey, Tenths }
import ./volumes { RoadHeight }

pub fn fitted(road: Road) -> Road {
  start: RoadHeight = road.held_height else road.survey.first().ground
  grades = grades_over(
    marks_of(road.survey),
    start,
    road.design.climb_limit(),
    road.design.descent_limit(),
  )

  // A break at the last station starts no leg, so it's left as it is.
  var survey = copy road.survey
  for at in 1..grades.size {
    if road.survey.stations[at].new_grade is not none {
      survey = survey.with_new_grade(at, grades[at])
    }
  }

  Road { ..road, survey, design: Design { ..road.design, grade: grades[0] } }
}

// All that a fit knows of a station. There's no grade here, so a second fit has the same answer.
data Mark { distance: Distance, ground: Ground, is_break: Bool }

fn marks_of(survey: Survey) -> List<Mark> {
  survey.stations.map(it => Mark {
    distance: it.distance,
    ground: it.ground,
    is_break: it.new_grade is not none,
  })
}

// Returns the grade from each mark to the next.
fn grades_over(
  marks: [Mark],
  start: RoadHeight,
  climb: GradeLimit,
  descent: GradeLimit,
) -> List<Grade> {
  // `reached` is in tenths of a millimetre, and so is never rounded.
  var grades = List<Grade>(), reached = start.units * 100
  for at in 1..marks.size {
    if not marks[at].is_break and at < marks.size - 1 { continue }
    run = (marks[at].distance - marks[grades.size].distance).units
    aim = Tenths.units(marks[at].ground.units * 100 - reached).div(run, :half_up)
    grade: Grade = aim.clamp(-descent, climb)
    grades.grow_by(at - grades.size, grade)
    reached += run * grade.units
  }

  grades
}
