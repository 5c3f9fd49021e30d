fn readings(road: Road) -> List<Station> { road.survey.stations.map(it => Station { ..it, id: 0 }) }

test "a saved road reads back with the same entries" (
  stations: [Station; 4],
  design: Design,
  held_height: RoadHeight?,
) {
  survey = Survey.of(stations) catch :same_distance(_) { return }
  road = Road { survey, design, held_height }
  back = read_road(json.encode(road)) else panic("a saved road can be read")
  expect (readings(back), back.design, back.held_height) == (readings(road), design, held_height)
}

fn file_with(distances: [Int]) -> Text {
  stations = distances.map(
    it => `{"id":` + "{it}," + `"distance":` + "{it}," + `"ground":100,"left":0,"right":0}`
  )
  `{"design":{},"survey":{"stations":[` + stations.join(",") + "]}}"
}

// The proofs take a survey's size and order for granted, and a file doesn't go through `Survey.of`.
test "a file is refused unless it has 2 to 200 stations, in order" {
  distances = List.filled_by(201, index => Int(index))
  expect read_road(file_with(distances[..each(2, 200)])) is not none
  expect read_road(file_with(distances[..each(0, 1, 201)])) is none
  expect read_road(file_with([1, each(0, 1)])) is none
}
