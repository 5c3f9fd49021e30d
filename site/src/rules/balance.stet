// Finds the height at which the road's digging best supplies its own embankments.
must only panic explicitly

import ./design { Design }
import ./surplus { surplus_at, surplus_bound, surplus_falls }
import ./survey { Hundredths, max_stations }
import ./volumes { Portion, RoadHeight, Total, max_height, max_total, min_height }

// Of several heights that balance exactly, this gives the highest, which digs the least rock.
pub fn balanced_height(portions: [Portion], design: Design) -> RoadHeight {
  require portions.size <= max_stations
  claim balances_best(portions, design, result)
  claim is_sunk_no_further(portions, design, result)

  // The second search would do for any road, but the first is much quicker.
  if design.longest_bank is none {
    balance_without_limit(portions, design)
  } else {
    balance_with_limit(portions, design)
  }
}

// No other height leaves less soil over, or less to find.
spec fn balances_best(portions: [Portion], design: Design, height: RoadHeight) -> Bool {
  require portions.size <= max_stations

  every other: RoadHeight {
    surplus_at(portions, design, height).abs() <= surplus_at(portions, design, other).abs()
  }
}

// The road is sunk no further than it has to be, since any higher one would be short of soil. With
// a limit a higher one may have enough, but then it and all above it balance worse.
pub spec fn is_sunk_no_further(portions: [Portion], design: Design, height: RoadHeight) -> Bool {
  require portions.size <= max_stations

  miss = surplus_at(portions, design, height).abs()
  every other: RoadHeight {
    if height < other < max_height and surplus_at(portions, design, other) >= 0 {
      design.longest_bank is not none and every above: RoadHeight {
        above < other or surplus_at(portions, design, above).abs() > miss
      }
    }
  }
}

// The surplus only falls as the road rises, so halving the range finds where the soil runs out.
fn balance_without_limit(portions: [Portion], design: Design) -> RoadHeight {
  require portions.size <= max_stations and design.longest_bank is none
  claim balances_best(portions, design, result)
  claim is_sunk_no_further(portions, design, result)

  var low: RoadHeight = min_height, high: RoadHeight = max_height
  while high - low > 0.01 {
    // The balance stays between the two.
    invariant low < high
    invariant low == min_height or surplus_at(portions, design, low) >= 0
    invariant high == max_height or surplus_at(portions, design, high) < 0

    middle = Hundredths.units(low.units + (high - low).units / 2)
    if surplus_at(portions, design, middle) >= 0 { low = middle } else { high = middle }
  }

  prove every other: RoadHeight {
    if other <= low {
      surplus_at(portions, design, other) >= surplus_at(portions, design, low)
    } else {
      surplus_at(portions, design, other) <= surplus_at(portions, design, high)
    }
  } by {
    if other <= low {
      surplus_falls(portions, design, other, low)
    } else {
      surplus_falls(portions, design, high, other)
    }
  }

  this_or_next(portions, design, low)
}

// The limit's walls make the surplus jump, so it may come near zero at several heights. This starts
// where the soil last runs out, and halves the range of what the least miss could be.
fn balance_with_limit(portions: [Portion], design: Design) -> RoadHeight {
  require portions.size <= max_stations and design.longest_bank is not none
  claim balances_best(portions, design, result)
  claim is_sunk_no_further(portions, design, result)

  var best = this_or_next(portions, design, highest_with_enough(portions, design))
  var floor = 0, miss = surplus_at(portions, design, best).abs()
  while floor < miss {
    invariant floor >= 0 and miss == surplus_at(portions, design, best).abs()
    invariant every other: RoadHeight { surplus_at(portions, design, other).abs() >= floor }

    // Each nearer height is the highest that comes so near.
    invariant is_sunk_no_further(portions, design, best)
    decreases miss - floor

    allowed = floor + (miss - floor) / 2
    if highest_within(portions, design, -allowed, allowed, max_height) is some(nearer) {
      (best, miss) = (nearer, surplus_at(portions, design, nearer).abs())
    } else {
      floor = allowed + 1
    }
  }

  best
}

// Returns `low`, unless the centimetre above it balances better.
fn this_or_next(portions: [Portion], design: Design, low: RoadHeight) -> RoadHeight {
  require portions.size <= max_stations and low < max_height

  high: RoadHeight = low + 0.01
  (over, short) = (surplus_at(portions, design, low), surplus_at(portions, design, high))
  if over.abs() <= short.abs() { low } else { high }
}

// Returns the highest height below `max_height` that has enough soil, or else the lowest of all.
fn highest_with_enough(portions: [Portion], design: Design) -> RoadHeight {
  require portions.size <= max_stations
  claim result == min_height or (result < max_height and surplus_at(portions, design, result) >= 0)
  claim every other: RoadHeight {
    if result < other < max_height { surplus_at(portions, design, other) < 0 }
  }

  highest_within(portions, design, 0, max_total, max_height - 0.01) else min_height
}

// Returns the highest height, up to `ceiling`, that has a surplus from `least` to `most`.
fn highest_within(
  portions: [Portion],
  design: Design,
  least: Total,
  most: Total,
  ceiling: RoadHeight,
) -> RoadHeight? {
  require portions.size <= max_stations
  claim if result is some(found) {
    found <= ceiling and least <= surplus_at(portions, design, found) <= most
  }

  claim every other: RoadHeight {
    if other <= ceiling and least <= surplus_at(portions, design, other) <= most {
      result is some(found) and other <= found
    }
  }

  // It works downward, ruling out `span` centimetres at a time, and more or fewer as it's able to.
  var high = ceiling, span: Size = (ceiling - min_height).units
  loop {
    invariant high <= ceiling and every other: RoadHeight {
      not (high < other <= ceiling and least <= surplus_at(portions, design, other) <= most)
    }

    decreases (high.units - min_height.units, span)

    low: RoadHeight = Hundredths.units(max(high.units - span, min_height.units))
    if surplus_bound(portions, design, low, high) < least
        or surplus_bound(portions, design, high, low) > most {
      if low == min_height { return none }
      (high, span) = (low - 0.01, 2 * (high - low).units + 1)
    } else if low == high {
      return high
    } else {
      span = (high - low).units / 2
    }
  }
}
