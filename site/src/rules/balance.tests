import ./survey { Distance, Ground, RockDepth, Station, Survey }
import ./volumes { portions_of }

const square_banks = Design { width: 4, cut_angle: 45, fill_angle: 45, shrink: 0 }

fn level(distance: Distance, ground: Ground, rock: RockDepth? = none) -> Station {
  Station { id: distance.units, distance, ground, left: 0, right: 0, rock }
}

fn balance(stations: List<Station>, design: Design) -> RoadHeight {
  balanced_height(portions_of(Survey.of(stations), design), design)
}

test "a hump and a hollow of one size balance halfway between them" {
  expect balance([level(0, 101), level(20, 99)], square_banks) == 100
}

test "shrinkage lowers the road" {
  // With a cut of d, 0.8 d (4 + d) = (2 - d) (6 - d), so d is 1.093.
  expect balance([level(0, 101), level(20, 99)], Design { ..square_banks, shrink: 20 }) == 99.91
}

test "a road through bare rock is lowered until it needs no fill, and no further" {
  expect balance([level(0, 101, rock: 0), level(20, 99, rock: 0)], square_banks) == 99
}

test "the steepest road over the wildest ground still has a balance" {
  low = Station { ..level(0, -500), left: 17, right: -17 }
  high = Station { ..level(2000, 5000), left: 17, right: -17 }
  wild = Design { width: 20, grade: -25, cut_angle: 10, fill_angle: 10, shrink: 0 }
  expect balance([low, high], wild) == 2500
}
