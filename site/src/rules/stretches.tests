// Fill banks at 45°, beside ground that falls at 100% or more, need a wall.
fn found(depths: (Depth, Depth), slopes: (SideSlope, SideSlope)) -> Stretch? {
  stretch_between(
    Edge { distance: 10, depth: depths.0, slope: slopes.0 },
    Edge { distance: 50, depth: depths.1, slope: slopes.1 },
    Design { fill_angle: 45 },
  )
}

test "a wall may begin at a station whose edge is level with the ground" {
  expect found((0, -1000), (-120, -80)) == Stretch { from: 10, to: 30 }
  expect found((-1000, 0), (-80, -120)) == Stretch { from: 30, to: 50 }
  expect found((0, 0), (-120, -120)) is none
}

test "a wall is found however short, unless the ground eases just as the fill begins" {
  expect found((1000, -1001), (-120, -80)) == Stretch { from: 30, to: 30 }
  expect found((1000, -1000), (-120, -80)) is none
}
