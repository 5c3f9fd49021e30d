import random
import ../helpers { level, square_banks }
import ./design { BankLimit }
import ./survey { Distance, Station, Survey, Tenths }
import ./volumes { portions_of }

const no_shrinkage = Design { ..square_banks, shrink: 0 }

fn balance(stations: List<Station>, design: Design) -> RoadHeight {
  balanced_height(portions_of(Survey.of(stations), design), design)
}

test "a hump and a hollow of one size balance halfway between them" {
  expect balance([level(0, 101), level(20, 99)], no_shrinkage) == 100
}

test "shrinkage lowers the road" {
  // With a cut of d, 0.8 d (4 + d) = (2 - d) (6 - d), so d is 1.093.
  expect balance([level(0, 101), level(20, 99)], Design { ..square_banks, shrink: 20 }) == 99.91
}

test "a road through bare rock is lowered until it needs no fill, and no further" {
  expect balance([level(0, 101, rock: 0), level(20, 99, rock: 0)], no_shrinkage) == 99
}

test "the steepest road over the wildest ground still has a balance" {
  low = Station { ..level(0, -500), left: 17, right: -17 }
  high = Station { ..level(2000, 5000), left: 17, right: -17 }
  wild = Design { width: 20, grade: -25, cut_angle: 10, fill_angle: 10, shrink: 0 }
  expect balance([low, high], wild) == 2500
}

test "with a limit, the best of several near balances is found, above or below the others" {
  // The first leaves 0.1 m³ short, and 103.56 m leaves 0.4. The second is exact, and 103.22 m
  // leaves 0.6 m³ over. Those other two are where halving the range would end.
  (right, longest_bank, shrink, best) =
    each((0, BankLimit(3), 20, RoadHeight(102.61)), (-50, BankLimit(4), 0, RoadHeight(105)))
  stations = [level(0, 108), Station { ..level(20, 100), right }]
  expect balance(stations, Design { ..square_banks, longest_bank, shrink }) == best
}

test "of two balances that are as good, the higher is taken" {
  // 102.50 m is exact too.
  expect balance([level(0, 105), level(20, 100)], Design { ..no_shrinkage, longest_bank: 2 }) == 103

  // This has 0.2 m³ over, and so has 102.07 m.
  shrinking = Design { ..square_banks, longest_bank: 3, shrink: 20 }
  expect balance([level(0, 106), level(20, 100)], shrinking) == 103.41
}

test "a balance is found that holds at just one centimetre, between two jumps" {
  // A centimetre lower the cut is walled, and a centimetre higher the fill is.
  expect balance([level(0, 108), level(20, 100)], Design { ..no_shrinkage, longest_bank: 4 }) == 104
}

test "a limit doesn't bury a road in bare rock" {
  stations = [level(0, 101, rock: 0), level(20, 99, rock: 0)]
  expect balance(stations, Design { ..no_shrinkage, longest_bank: 1 }) == 99
}

test "a limit that no bank comes near leaves the balance alone, even at a tie" {
  // At 100.00 m there's as much over as there is short at 100.01 m.
  design = Design { ..no_shrinkage, longest_bank: each(none, 100) }
  expect balance([level(0, 100.01), level(20, 100)], design) == 100
}

test "with a limit, no centimetre within 10 m of the ground balances better" (seed: u32) {
  var chance = random.new(seed)
  stations = List.filled_by(3, at => Station {
    ..level(Distance(at * 20), Hundredths.units(9700 + chance.below(601))),
    left: chance.below(221) - 110,
    right: chance.below(221) - 110,
    rock: if chance.below(3) == 0 { Hundredths.units(chance.below(200)) } else { none },
  })

  design = Design { ..no_shrinkage, longest_bank: Tenths.units(10 + chance.below(60)) }
  portions = portions_of(Survey.of(stations), design)
  miss = surplus_at(portions, design, balanced_height(portions, design)).abs()
  for centimetres in 8700..=11_300 {
    expect miss <= surplus_at(portions, design, Hundredths.units(centimetres)).abs()
  }
}

test "a distant balance is found, though each of hundreds of steps toward it is barely better" {
  // Near 195 m, each centimetre changes the surplus by 200 m³. Once the cuts are walled, their skin
  // of soil falls short of a deep, narrow hollow, which needs only 1 m³ less for each metre down.
  rocky = List.filled_by(199, at => {
    distance = Tenths.units(1 + at * 101)
    if at % 2 == 0 { level(distance, 200, rock: 0.01) } else { level(distance, 195, rock: 0) }
  })

  design = Design { width: 20, cut_angle: 10, fill_angle: 85, shrink: 0, longest_bank: 40 }
  portions = portions_of(Survey.of([level(0, -90)] + rocky), design)
  best = balanced_height(portions, design)
  expect highest_with_enough(portions, design) == 195
  expect best < 120 and surplus_at(portions, design, best) == 0
}
