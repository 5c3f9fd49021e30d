const eight_cubic_metres = Design { truck: 8, swell: 25 }

fn dug(soil: Volume, needed: Volume, rock: Volume = 0) -> Volumes {
  Volumes { soil, rock, fill: needed, needed }
}

fn soil_haul(volume: Volume) -> Haul { Haul { route: :soil_to_tip(0), volume } }

test "a truck is filled by loose soil, and the least bit more takes another" {
  expect loads_for(soil_haul(0), eight_cubic_metres) == 0
  expect loads_for(soil_haul(1), eight_cubic_metres) == 1
  expect loads_for(soil_haul(64), eight_cubic_metres) == 1
  expect loads_for(soil_haul(65), eight_cubic_metres) == 2
}

test "rock goes to the tip even while soil is brought in" {
  expect hauls_for([dug(0, 0, rock: 500), dug(0, 300)], [])
    == [Haul { route: :rock_to_tip(0), volume: 500 }, Haul { route: :from_pit(1), volume: 300 }]
}

test "a move can't take more soil than a station has left over" {
  greedy = Move { from: 0, to: 1, volume: 900, level: 0 }
  expect hauls_for([dug(100, 30, rock: 500), dug(0, 300)], [greedy, greedy]) == [
    Haul { route: :along(0, 1), volume: 70 },
    Haul { route: :rock_to_tip(0), volume: 500 },
    Haul { route: :from_pit(1), volume: 230 },
  ]
}
