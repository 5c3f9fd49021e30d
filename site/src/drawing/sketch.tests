import ../helpers { held_at_100, ridge_road, steep_road }
import ../rules/design { Design }
import ../rules/plan { plan_at }
import ../rules/survey { Ground, Hand, Station, Survey }
import ../rules/volumes { RoadHeight }

test "any road can be sketched" (stations: [Station; 3], design: Design, height: RoadHeight) {
  survey = Survey.of(stations) catch :same_distance(_) { return }
  picture = sketch_of(plan_at(survey, design, height), 240.0, 250.0)
  expect picture.faces.all(face => face.corners.all(it => it.x.is_finite() and it.y.is_finite()))
}

test "a wall is sketched only if it's counted or warned of" (seed: u32, hand: Hand) {
  // The other side is level, and its banks are within the limit, so every wall is on this one.
  road = steep_road(seed, each(2, 8, 100))
  survey = Survey.of(road.survey.stations.map(it => if hand == :left {
    Station { ..it, right: 0 }
  } else {
    Station { ..it, left: 0 }
  }))

  plan = plan_at(survey, Design { ..road.design, longest_bank: each(none, 4.5) }, 100)
  picture = sketch_of(plan, 800.0, 336.0)

  // A wall is upright, so its corners are as far across the picture as the road's edge is.
  edge = if uphill_hand(plan) == hand { 3 } else { 4 }
  metres = Scale {
    low: picture.markers[0].line[edge].x,
    high: picture.markers[plan.sites.size - 1].line[edge].x,
    start: F64(survey.first().distance),
    end: F64(survey.last().distance),
  }

  for face in picture.faces.filter(it => it.surface == :wall) {
    middle = metres.at((face.corners[0].x + face.corners[1].x) / 2.0)
    next = survey.stations.partition_point(it => F64(it.distance) < middle)
    is_counted = plan.sites[next - 1..next + 1].any(
      it => it.section.left.has_wall() or it.section.right.has_wall()
    )
    expect is_counted
      or plan.wall_warnings.any(it => F64(it.stretch.from) < middle < F64(it.stretch.to))
  }
}

test "a limit's wall is sketched halfway to each neighbour, in a cut or a fill" {
  (near, far) = each((Ground(101), Ground(103)), (Ground(99), Ground(97)))
  design = Design { cut_angle: 45, fill_angle: 45, longest_bank: 2 }
  survey = held_at_100([(0, near, 0, 0), (40, far, 0, 0), (80, near, 0, 0)]).survey
  plan = plan_at(survey, design, 100)
  slices = filled_in(plan, surveyed_slices(plan), BankSlopes { cut: 1.0, fill: 1.0 })
  for slice in slices {
    expect (slice.far.has_wall and slice.near.has_wall) == (0.25 <= slice.share < 0.75)
  }

  expect sketch_of(plan, 800.0, 336.0).faces.count(it => it.surface == :wall) == 2 * 39
}

test "the sketched road rises and falls with its legs, and runs straight between stations" {
  picture = sketch_of(plan_at(ridge_road().survey, ridge_road().design, 100), 800.0, 336.0)
  centres = picture.markers.map(marker => marker.centre)
  metres = Scale { low: centres[0].y, high: centres[7].y, start: 0.0, end: 6.4 }
  expect centres[7].y < centres[0].y
  expect centres.map(it => metres.at(it.y).to_fixed(1))
    == ["0.0", "1.6", "3.2", "4.8", "4.4", "4.0", "5.2", "6.4"]

  for face in picture.faces.filter(it => it.surface == :road) {
    (far, near) = (face.corners[0], face.corners[2])
    middle = point((far.x + near.x) / 2.0, (far.y + near.y) / 2.0)
    next = centres.partition_point(it => it.x < middle.x)
    (from, to) = (centres[next - 1], centres[next])
    expect middle.y.is_near(blend(from.y, to.y, (middle.x - from.x) / (to.x - from.x)), 0.01)
  }
}
