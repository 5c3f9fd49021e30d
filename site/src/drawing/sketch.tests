import ../rules/design { Design }
import ../rules/plan { plan_at }
import ../rules/survey { Station, Survey }
import ../rules/volumes { RoadHeight }

test "any road can be sketched" (stations: [Station; 3], design: Design, height: RoadHeight) {
  survey = Survey.of(stations) catch :same_distance(_) { return }
  picture = sketch_of(plan_at(survey, design, height), 240.0, 250.0)
  expect picture.faces.all(face => face.corners.all(it => it.x.is_finite() and it.y.is_finite()))
}
