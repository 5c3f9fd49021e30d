import ../helpers { steep_road }
import ../rules/design { Design }
import ../rules/plan { Hand, plan_at }
import ../rules/survey { Station, Survey }
import ../rules/volumes { RoadHeight }

test "any road can be sketched" (stations: [Station; 3], design: Design, height: RoadHeight) {
  survey = Survey.of(stations) catch :same_distance(_) { return }
  picture = sketch_of(plan_at(survey, design, height), 240.0, 250.0)
  expect picture.faces.all(face => face.corners.all(it => it.x.is_finite() and it.y.is_finite()))
}

test "a wall is sketched only if it's counted or warned of" (seed: u32, hand: Hand) {
  // The other side is level, so every wall is on this one.
  road = steep_road(seed, each(2, 8, 100))
  survey = Survey.of(road.survey.stations.map(it => if hand == :left {
    Station { ..it, right: 0 }
  } else {
    Station { ..it, left: 0 }
  }))

  plan = plan_at(survey, road.design, 100)
  picture = sketch_of(plan, 800.0, 336.0)

  // A wall is upright, so its corners are as far across the picture as the road's edge is.
  edge = if is_uphill_on_left(plan) == (hand == :left) { 3 } else { 4 }
  metres = Scale {
    low: picture.markers[0].line[edge].x,
    high: picture.markers[plan.sites.size - 1].line[edge].x,
    start: F64(survey.first().distance),
    end: F64(survey.last().distance),
  }

  for face in picture.faces.filter(it => it.surface == :wall) {
    middle = metres.at((face.corners[0].x + face.corners[1].x) / 2.0)
    next = survey.stations.partition_point(it => F64(it.distance) < middle)
    is_counted = plan.sites[next - 1..next + 1].any(
      it => it.section.left.bank == :wall or it.section.right.bank == :wall
    )
    expect is_counted or plan.warnings.any(it => F64(it.stretch.from) < middle < F64(it.stretch.to))
  }
}
