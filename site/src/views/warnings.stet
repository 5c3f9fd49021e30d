// The warnings under the totals: walls between stations, then long banks, and then grades.
import icons { Icon }
import ../figures
import ../rules/plan { Plan, WallWarning, long_reach }
import ../rules/steepness { GradeWarning, grade_warnings }
import ../rules/stretches { Stretch }
import ../rules/survey { Distance, Tenths }

pub view Warnings(plan: Plan) {
  for index, warning in plan.wall_warnings key index {
    <p class="caution wall-warning"><Icon name={icons.brick_wall}/>{wall_note(warning)}</p>
  }
  if long_banks_note(plan) is some(note) {
    <p class="caution long-banks"><Icon name={icons.triangle_alert}/>{note}</p>
  }
  for index, warning in grade_warnings(plan.legs, plan.design) key index {
    <p class="caution grade-warning">
      <Icon name={icons.triangle_alert}/>{grade_note(plan, warning)}
    </p>
  }
}

fn wall_note(warning: WallWarning) -> Text {
  Stretch { from, to, greatest_height } = warning.stretch
  height = greatest_height.map(it => ", up to {figures.to_a_tenth(it)} m high") else ""
  "A wall is needed on the {warning.hand.name}, from {figures.to_a_tenth(from)} to {figures.to_a_tenth(to)} m{height}. Survey a station there."
}

fn grade_note(plan: Plan, warning: GradeWarning) -> Text {
  match warning {
    :crest(at, change) => curve_note("crest", plan.distance_at(at), change)
    :sag(at, change) => curve_note("sag", plan.distance_at(at), change)
    :too_steep(leg) => {
      (from, to) = (plan.distance_at(leg.first), plan.distance_at(leg.last))
      limit = if leg.grade > 0 {
        "climb is {figures.grade(plan.design.climb_limit())}"
      } else {
        "descent is {figures.grade(plan.design.descent_limit())}"
      }

      "The leg from {figures.distance(from)} to {figures.distance(to)} m is too steep, at {figures.grade(leg.grade)}. The limit for a {limit}."
    }
  }
}

fn curve_note(shape: Str, distance: Distance, change: Tenths) -> Text {
  "A {shape} of {figures.brief(change)} points at {figures.distance(distance)} m needs a vertical curve."
}

fn long_banks_note(plan: Plan) -> Text? {
  banks = plan.long_banks()
  longest = try banks.min_by(bank => -bank.reach)
  limit = "over {long_reach / 1000} m"
  place = "on the {longest.hand.name} at {figures.distance(longest.distance)} m, and runs {figures.length(longest.reach)} m out from the road's edge"
  if banks.size == 1 { return "1 bank at a station runs {limit}. It's {place}." }
  "{banks.size} banks at stations run {limit}. The longest is {place}."
}
