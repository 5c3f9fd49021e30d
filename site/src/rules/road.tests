import ../helpers { breaks_of, ridge_road, with_breaks, without_ids }
import ./grades { levels_of }
import ./survey { Distance, Hundredths }

test "a saved road reads back with the same entries" (
  stations: [Station; 4],
  design: Design,
  held_height: RoadHeight?,
) {
  survey = Survey.of(stations) catch :same_distance(_) { return }
  road = Road { ..road_over(survey, design), held_height }
  back = read_road(json.encode(road)) else panic("a saved road can be read")
  expect (without_ids(back.survey), back.design, back.held_height)
    == (without_ids(road.survey), road.design, held_height)
}

fn file_with(distances: [Int]) -> Text {
  stations = distances.map(
    it => `{"id":` + "{it}," + `"distance":` + "{it}," + `"ground":100,"left":0,"right":0}`
  )
  `{"design":{},"survey":{"stations":[` + stations.join(",") + "]}}"
}

// The proofs take a survey's size and order for granted, and a file doesn't go through `Survey.of`.
test "a file is refused unless it has 2 to 200 stations, in order" {
  distances = List.filled_by(201, index => Int(index))
  expect read_road(file_with(distances[..each(2, 200)])) is not none
  expect read_road(file_with(distances[..each(0, 1, 201)])) is none
  expect read_road(file_with([1, each(0, 1)])) is none
}

test "a file is refused if its first station is a break, or if a break is too steep" {
  (first, second) = (`"id":0,`, `"id":1,`)
  file = file_with([0, 1])
  expect read_road(file.replace(second, second + `"new_grade":25,`)) is not none
  expect read_road(file.replace(second, second + `"new_grade":25.1,`)) is none
  expect read_road(file.replace(first, first + `"new_grade":25,`)) is none
}

// Its stations' ids count from 0.
fn held_ridge_road() -> Road { Road { ..ridge_road(), held_height: 100 } }

fn heights(road: Road) -> List<Hundredths> {
  start = road.held_height else panic("the road is held")
  levels_of(road.survey, road.design).map(level => height_after(start, level.rise))
}

fn move(edit road: Road, index: Size, distance: Distance) {
  road.set_survey(road.survey.changing(Station { ..road.survey.stations[index], distance }))
}

test "a break that becomes the first station starts the road, which stays where it was" {
  var road = held_ridge_road()
  for id in each([0, 1, 2], [2, 1, 0]) { road.set_survey(road.survey.removing(id)) }
  expect road.held_height == 104.8 and road.design.grade == -2 and breaks_of(road) == [(100, 6)]
  expect heights(road).last() == 106.4
}

test "a break is removed with its station, and moves with it" {
  var road = held_ridge_road()
  road.set_survey(road.survey.removing(3))
  expect breaks_of(road) == [(100, 6)] and heights(road)[4..] == [108, 109.2, 110.4]
  move(edit road, 4, 10)
  expect breaks_of(road) == [(10, 6)] and heights(road)[..3] == [100, 100.8, 101.4]
}

test "a break that's moved before the start is held where the old first leg would run" {
  var road = held_ridge_road()
  road.set_survey(road.survey.removing(0))
  move(edit road, 2, 5)
  expect road.held_height == 100.4 and road.design.grade == -2 and breaks_of(road) == [(100, 6)]
}

test "a new start is held on the old road, whose last leg runs on past a break at its end" {
  (start, height) = each((Distance(70), RoadHeight(104.6)), (Distance(150), RoadHeight(107)))
  var road = with_breaks(held_ridge_road(), [(60, -2), (100, 6), (140, -25)])
  first = Station { ..road.survey.first(), distance: start }
  road.set_survey(Survey.of([first, Station { ..first, id: 1, distance: 200 }]))
  expect road.held_height == height
}

test "removing the first station moves the rest of any road by a centimetre at most" (
  stations: [Station; 5],
  design: Design,
) {
  survey = Survey.of(List.filled_by(5, id => Station {
    ..stations[id],
    id,
  })) catch :same_distance(_) {
    return
  }

  var road = Road { ..road_over(survey, design), held_height: 100 }
  before = heights(road)
  road.set_survey(road.survey.removing(survey.first().id))
  for at, height in heights(road) { expect (height - before[at + 1]).abs() <= 0.01 }
}
