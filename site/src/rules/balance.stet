// Finds the height at which the road's digging best supplies its own embankments.
must only panic explicitly

import ./design { Design }
import ./survey { Hundredths, max_stations }
import ./volumes { Portion, RoadHeight, higher_has_less, max_volume }

// The soil that's left once every embankment is built. It's negative if there isn't enough.
pub fn surplus_at(portions: [Portion], design: Design, height: RoadHeight) -> Int {
  require portions.size <= max_stations
  claim result.abs() <= portions.size * max_volume

  portions.sum(portion => portion.volumes(design, height).surplus())
}

// Of several heights that balance exactly, this gives the highest, which digs the least rock.
pub fn balanced_height(portions: [Portion], design: Design) -> RoadHeight {
  require portions.size <= max_stations

  // No other height leaves less soil over, or less to find.
  claim every other: RoadHeight {
    surplus_at(portions, design, result).abs() <= surplus_at(portions, design, other).abs()
  }

  // The road is sunk no further than it has to be, since any higher one would be short of soil.
  claim every other: RoadHeight {
    if result < other < 5600 { surplus_at(portions, design, other) < 0 }
  }

  var low: RoadHeight = -1100, high: RoadHeight = 5600
  while high - low > 0.01 {
    invariant low == -1100 or surplus_at(portions, design, low) >= 0
    invariant high == 5600 or surplus_at(portions, design, high) < 0

    middle = Hundredths.units(low.units + (high - low).units / 2)
    if surplus_at(portions, design, middle) >= 0 { low = middle } else { high = middle }
  }

  prove every other: RoadHeight {
    if other <= low {
      surplus_at(portions, design, other) >= surplus_at(portions, design, low)
    } else {
      surplus_at(portions, design, other) <= surplus_at(portions, design, high)
    }
  } by {
    if other <= low {
      surplus_falls(portions, design, other, low)
    } else {
      surplus_falls(portions, design, high, other)
    }
  }

  (over, short) = (surplus_at(portions, design, low), surplus_at(portions, design, high))
  if over.abs() <= short.abs() { low } else { high }
}

// The surplus only falls as the road rises, which is why halving the range finds the best height.
proof fn surplus_falls(portions: [Portion], design: Design, low: RoadHeight, high: RoadHeight) {
  require portions.size <= max_stations and low <= high
  claim surplus_at(portions, design, high) <= surplus_at(portions, design, low)

  prove every portion in portions {
    portion.volumes(design, high).surplus() <= portion.volumes(design, low).surplus()
  } by {
    higher_has_less(portion, design, low, high)
  }
}
