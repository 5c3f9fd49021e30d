import random
import ../helpers { breaks_of, held_at_100, plan_of, ridge_road, steep_road, with_breaks }
import ./grades { legs_of, levels_of }
import ./plan { Plan }
import ./steepness { grade_warnings }

fn grades_of(plan: Plan) -> List<Grade> { plan.legs.map(leg => leg.grade) }

test "a road that isn't held is fitted from its first station's ground" {
  plan = plan_of(fitted(ridge_road()))
  expect grades_of(plan) == [8.2, -2.1, 5.8] and (plan.height, plan.loads()) == (99.93, 22)
  straight = plan_of(fitted(with_breaks(ridge_road(), [])))
  expect grades_of(straight) == [4.6] and (straight.height, straight.loads()) == (100.47, 61)
}

test "after a leg that's held back by a limit, the next is aimed from where that really ends" {
  plan = plan_of(fitted(Road { ..ridge_road(), design: Design { steepest_climb: 7 } }))
  expect grades_of(plan) == [7, -0.3, 5.8] and (plan.height, plan.loads()) == (100.18, 23)
  expect grade_warnings(plan.legs, plan.design).is_empty()
}

test "a held road is fitted from its held height, and stays held" {
  road = Road { ..ridge_road(), design: Design { steepest_descent: 1 }, held_height: 101 }
  plan = plan_of(fitted(road))
  expect grades_of(plan) == [6.5, -1, 4.8]
  expect (plan.height, plan.height_at(7), plan.surplus()) == (101, 106.42, -4601)
}

test "half a tenth of a percent rounds away from zero" {
  (ground, grade) = each((Ground(100.01), Grade(0.1)), (Ground(99.99), Grade(-0.1)))
  expect fitted(held_at_100([(0, 100, 0, 0), (20, ground, 0, 0)])).design.grade == grade
}

test "a break at the last station is left alone, and one that no longer turns the road is kept" {
  level =
    held_at_100([(0, 100, 0, 0), (20, 100, 0, 0), (40, 100, 0, 0)], Design { steepest_descent: 1 })
  expect breaks_of(fitted(with_breaks(level, [(20, 5), (40, -25)]))) == [(20, 0), (40, -25)]
}

test "no other grade within the limits would end a leg nearer to the ground" (
  seed: u32,
  design: Design,
  is_held: Bool,
) {
  var chance = random.new(seed)
  survey = steep_road(seed, each(2, 9, 200)).survey
  breaks =
    survey.stations[1..].filter(_ => chance.below(2) == 0).map(it => (it.distance, design.grade))
  start: RoadHeight = if is_held { 100.37 } else { survey.first().ground }
  road = fitted(
    with_breaks(Road { survey, design, held_height: if is_held { start } else { none } }, breaks)
  )
  levels = levels_of(road.survey, road.design)
  for leg in legs_of(road.survey, road.design) {
    (near, far) = (survey.stations[leg.first], survey.stations[leg.last])
    over = (start - far.ground).units * 100 + levels[leg.last].rise
    step = (far.distance - near.distance).units
    expect 2 * over <= step or leg.grade == -(design.steepest_descent else 25)
    expect -2 * over <= step or leg.grade == (design.steepest_climb else 25)
  }
}
