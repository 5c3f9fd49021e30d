// Fill banks at 45°, beside ground that falls at 100% or more, need a wall.
fn found(depths: (Depth, Depth), slopes: (SideSlope, SideSlope)) -> Stretch? {
  stretch_between(
    Edge { distance: 10, depth: depths.0, slope: slopes.0 },
    Edge { distance: 50, depth: depths.1, slope: slopes.1 },
    Design { fill_angle: 45 },
  )
}

test "a wall may begin at a station whose edge is level with the ground" {
  expect found((0, -1000), (-120, -80)) == Stretch { from: 10, to: 30 }
  expect found((-1000, 0), (-80, -120)) == Stretch { from: 30, to: 50 }
  expect found((0, 0), (-120, -120)) is none
}

test "a wall is found however short, unless the ground eases just as the fill begins" {
  expect found((1000, -1001), (-120, -80)) == Stretch { from: 30, to: 30 }
  expect found((1000, -1000), (-120, -80)) is none
}

test "a station's wall is warned of once it grows by over half a metre, on either side of it" {
  expect found((-100, -1100), (-120, -80)) is none and found((-1100, -100), (-80, -120)) is none
  expect found((-100, -1101), (-120, -80)) == Stretch { from: 10, to: 30, greatest_height: 0.6 }
  expect found((-1101, -100), (-80, -120)) == Stretch { from: 30, to: 50, greatest_height: 0.6 }
}

test "a station's wall isn't warned of if it reaches the next station, or has no length" {
  expect found((-100, -9000), (-120, -100)) is none
  expect found((-100, -9000), (-100, -80)) is none
}
