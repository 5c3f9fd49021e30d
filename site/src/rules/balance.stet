// Finds the height at which the road's digging best supplies its own embankments.
must only panic explicitly

import ./design { Design }
import ./survey { Hundredths, max_stations }
import ./volumes {
  Portion, RoadHeight, Total, higher_has_less, max_total, max_volume, own_walls_give_surplus,
}

// The soil that's left once every embankment is built. It's negative if there isn't enough.
pub fn surplus_at(portions: [Portion], design: Design, height: RoadHeight) -> Int {
  require portions.size <= max_stations
  claim result.abs() <= portions.size * max_volume

  portions.sum(portion => portion.volumes(design, height).surplus())
}

// Of several heights that balance exactly, this gives the highest, which digs the least rock.
pub fn balanced_height(portions: [Portion], design: Design) -> RoadHeight {
  require portions.size <= max_stations

  // No other height leaves less soil over, or less to find.
  claim every other: RoadHeight {
    surplus_at(portions, design, result).abs() <= surplus_at(portions, design, other).abs()
  }

  claim is_sunk_no_further(portions, design, result)

  low = highest_with_enough(portions, design)
  high: RoadHeight = low + 0.01
  (over, short) = (surplus_at(portions, design, low), surplus_at(portions, design, high))
  var best = if over.abs() <= short.abs() { low } else { high }
  if design.longest_bank is none {
    prove every other: RoadHeight {
      if other <= low {
        surplus_at(portions, design, other) >= over
      } else {
        surplus_at(portions, design, other) <= short
      }
    } by {
      if other <= low { surplus_falls(portions, design, other, low) }
    }

    return best
  }

  // The limit's walls make the surplus jump, so it may come nearer to zero somewhere else. This
  // halves the range of what the least miss could be.
  var floor = 0, miss = surplus_at(portions, design, best).abs()
  while floor < miss {
    invariant floor >= 0 and miss == surplus_at(portions, design, best).abs()
    invariant is_sunk_no_further(portions, design, best)
    invariant every other: RoadHeight { surplus_at(portions, design, other).abs() >= floor }
    decreases miss - floor

    allowed = floor + (miss - floor) / 2
    if highest_within(portions, design, -allowed, allowed, 5600) is some(nearer) {
      (best, miss) = (nearer, surplus_at(portions, design, nearer).abs())
    } else {
      floor = allowed + 1
    }
  }

  best
}

// The road is sunk no further than it has to be, since any higher one would be short of soil. With
// a limit a higher one may have enough, but then it and all above it balance worse.
pub spec fn is_sunk_no_further(portions: [Portion], design: Design, height: RoadHeight) -> Bool {
  require portions.size <= max_stations

  miss = surplus_at(portions, design, height).abs()
  every other: RoadHeight {
    if height < other < 5600 and surplus_at(portions, design, other) >= 0 {
      design.longest_bank is not none and every above: RoadHeight {
        above < other or surplus_at(portions, design, above).abs() > miss
      }
    }
  }
}

// Returns the highest height below 5,600 m that isn't short of soil, or else the lowest of all.
fn highest_with_enough(portions: [Portion], design: Design) -> RoadHeight {
  require portions.size <= max_stations
  claim result == -1100 or (result < 5600 and surplus_at(portions, design, result) >= 0)
  claim every other: RoadHeight {
    if result < other < 5600 { surplus_at(portions, design, other) < 0 }
  }

  if design.longest_bank is not none {
    return highest_within(portions, design, 0, max_total, 5599.99) else -1100
  }

  var low: RoadHeight = -1100, high: RoadHeight = 5600
  while high - low > 0.01 {
    // The balance stays between the two.
    invariant low == -1100 or surplus_at(portions, design, low) >= 0
    invariant high == 5600 or surplus_at(portions, design, high) < 0

    middle = Hundredths.units(low.units + (high - low).units / 2)
    if surplus_at(portions, design, middle) >= 0 { low = middle } else { high = middle }
  }

  prove every other: RoadHeight {
    if high <= other {
      surplus_at(portions, design, other) <= surplus_at(portions, design, high)
    }
  } by {
    if high <= other { surplus_falls(portions, design, high, other) }
  }

  low
}

// Returns the highest height, up to `ceiling`, that has a surplus from `least` to `most`.
fn highest_within(
  portions: [Portion],
  design: Design,
  least: Total,
  most: Total,
  ceiling: RoadHeight,
) -> RoadHeight? {
  require portions.size <= max_stations
  claim if result is some(found) {
    found <= ceiling and least <= surplus_at(portions, design, found) <= most
  }

  claim every other: RoadHeight {
    if other <= ceiling and least <= surplus_at(portions, design, other) <= most {
      result is some(found) and other <= found
    }
  }

  // It works downward, ruling out `span` centimetres at a time, and more or fewer as it's able to.
  var high = ceiling, span: Size = (ceiling + 1100).units
  loop {
    invariant high <= ceiling and every other: RoadHeight {
      not (high < other <= ceiling and least <= surplus_at(portions, design, other) <= most)
    }

    decreases (high.units + 110_000, span)

    low: RoadHeight = Hundredths.units(max(high.units - span, -110_000))
    if surplus_bound(portions, design, low, high) < least
        or surplus_bound(portions, design, high, low) > most {
      if low == -1100 { return none }
      (high, span) = (low - 0.01, 2 * (high - low).units + 1)
    } else if low == high {
      return high
    } else {
      span = (high - low).units / 2
    }
  }
}

// The surplus at one end of a range of heights, with the walls that the limit gives at the other.
fn surplus_bound(
  portions: [Portion],
  design: Design,
  end: RoadHeight,
  other_end: RoadHeight,
) -> Int {
  require portions.size <= max_stations

  // From the low end it's the most that any height in the range leaves, and from the high end the
  // least.
  claim every height: RoadHeight {
    (if end <= height <= other_end { surplus_at(portions, design, height) <= result })
      and (if other_end <= height <= end { surplus_at(portions, design, height) >= result })
  }

  bound = portions.sum(portion => portion.surplus_with(design, end, other_end))
  prove every height: RoadHeight {
    if end <= height <= other_end { surplus_at(portions, design, height) <= bound }
  } by {
    if end <= height <= other_end {
      prove every portion in portions {
        portion.volumes(design, height).surplus() <= portion.surplus_with(design, end, other_end)
      } by {
        own_walls_give_surplus(portion, design, height, height)
        higher_has_less(portion, design, end, height, height, other_end)
      }
    }
  }

  prove every height: RoadHeight {
    if other_end <= height <= end { surplus_at(portions, design, height) >= bound }
  } by {
    if other_end <= height <= end {
      prove every portion in portions {
        portion.volumes(design, height).surplus() >= portion.surplus_with(design, end, other_end)
      } by {
        own_walls_give_surplus(portion, design, height, height)
        higher_has_less(portion, design, height, end, other_end, height)
      }
    }
  }

  bound
}

// Without a limit the surplus only falls as the road rises, which is why halving the range finds
// the best height.
proof fn surplus_falls(portions: [Portion], design: Design, low: RoadHeight, high: RoadHeight) {
  require portions.size <= max_stations and low <= high and design.longest_bank is none
  claim surplus_at(portions, design, high) <= surplus_at(portions, design, low)

  prove every portion in portions {
    portion.volumes(design, high).surplus() <= portion.volumes(design, low).surplus()
  } by {
    higher_has_less(portion, design, low, high, low, high)
    own_walls_give_surplus(portion, design, low, high)
    own_walls_give_surplus(portion, design, high, low)
  }
}
