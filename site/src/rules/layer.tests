const level_ground = Shape { width: 2000, rise: 0, closing: 1000 }
const rising_ground = Shape { width: 2000, rise: 1000, closing: 500 }

test "a metre's cut in level ground is a rectangle and a triangle" {
  expect level_ground.bed_area(1000, whole_ground) == 2000
  expect level_ground.bank_area(1000, whole_ground) == 500
}

test "only the part of the bed that's under the ground is counted" {
  // The ground crosses the road a metre from the edge, and is half a metre above it there.
  expect rising_ground.bed_area(-500, whole_ground) == 250
  expect rising_ground.bank_area(-500, whole_ground) == 250
  expect rising_ground.bed_area(-1000, whole_ground) == 0
}

test "a thin layer is counted only down to its thickness" {
  expect rising_ground.bed_area(1000, 400) == 800

  // The whole bank is 4 m², and the triangle below the layer is 2.56 m².
  expect rising_ground.bank_area(1000, 400) == 1440
}
