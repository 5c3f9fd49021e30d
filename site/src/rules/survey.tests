fn station(id: Int, distance: Distance) -> Station {
  Station { id, distance, ground: 100, left: 20, right: -20 }
}

fn three_stations() -> Survey { Survey.of([station(1, 40), station(2, 0), station(3, 15)]) }

fn ids(survey: Survey) -> List<Int> { survey.stations.map(station => station.id) }

test "stations are kept in order of distance" {
  expect ids(three_stations()) == [2, 3, 1]
  expect ids(three_stations().changing(station(2, 20))) == [3, 2, 1]
}

test "two stations can't be in one place" {
  expect three_stations().changing(station(2, 40)) fails Refusal.same_distance(40)
}

test "a road keeps at least two stations" {
  shorter = three_stations().removing(3)
  expect ids(shorter) == [2, 1]
  expect shorter.removing(2) fails Refusal.too_few
}

test "a new station repeats the last gap, until the road can't be longer" {
  expect three_stations().extended().last() == station(4, 65)
  longest = Survey.of([station(1, 0), station(2, 1500)]).extended()
  expect longest.last().distance == 2000
  expect longest.extended() fails Refusal.no_room
}

test "a survey has at most 200 stations" {
  full = Survey.of(List.filled_by(200, index => station(index, Distance(index))))
  expect full.extended() fails Refusal.too_many
}
