fn moves_for(surpluses: [Int], gaps: [Gap]) -> List<Move> {
  totals = running_totals(surpluses)
  moves_between(totals, balance_line(totals, gaps))
}

test "a loop is sliced from its shortest haul to its longest" {
  expect moves_for([50, 30, -60, -20], [1, 1, 1]) == [
    Move { from: 1, to: 2, volume: 30, level: 50 },
    Move { from: 0, to: 2, volume: 30, level: 20 },
    Move { from: 0, to: 3, volume: 20, level: 0 },
  ]
}

test "soil goes backward under the line" {
  expect moves_for([-40, 40], [1]) == [Move { from: 1, to: 0, volume: 40, level: -40 }]
}

test "when there's soil to spare, the nearer cut supplies the fill" {
  expect moves_for([40, -40, 40], [90, 10]) == [Move { from: 2, to: 1, volume: 40, level: 0 }]
  expect moves_for([40, -40, 40], [10, 90]) == [Move { from: 0, to: 1, volume: 40, level: 0 }]
}

test "when soil is short, the cut supplies the nearer fill" {
  expect moves_for([-40, 40, -40], [90, 10]) == [Move { from: 1, to: 2, volume: 40, level: -40 }]
}

// Tries every way to dispose of what's over at each station, and returns the least hauling.
fn least_hauling(surpluses: [Int], gaps: [Int], carried: Int, is_spare: Bool) -> Int? {
  surplus = surpluses.first() else return if carried == 0 { 0 } else { none }
  (fewest, most) = if is_spare { (0, max(surplus, 0)) } else { (min(surplus, 0), 0) }
  var costs = List<Int>()
  for disposed in fewest..=most {
    onward = carried + surplus - disposed
    rest = least_hauling(surpluses[1..], gaps[1..], onward, is_spare) else continue
    costs.push(onward.abs() * gaps[0] + rest)
  }

  costs.min()
}

data Stop { surplus: Int where -4 <= it <= 4, gap: Int where 1 <= it <= 9 }

test "no other plan hauls less" (stops: [Stop; 7]) {
  (surpluses, gaps) = (stops.map(stop => Int(stop.surplus)), stops.map(stop => Int(stop.gap)))
  moves = moves_for(surpluses, gaps[..6].map(gap => Gap(gap)))
  hauling =
    moves.sum(move => move.volume * gaps[min(move.from, move.to)..max(move.from, move.to)].sum())
  expect hauling == least_hauling(surpluses, gaps, 0, surpluses.sum() >= 0)

  // All that can be used on the road is used, and no station gives or gets more than its share.
  supply = surpluses.sum(surplus => max(surplus, 0))
  expect moves.sum(move => move.volume) == min(supply, supply - surpluses.sum())
  for station, surplus in surpluses {
    expect moves.filter(it => it.from == station).sum(it => it.volume) <= max(surplus, 0)
    expect moves.filter(it => it.to == station).sum(it => it.volume) <= max(-surplus, 0)
  }
}
