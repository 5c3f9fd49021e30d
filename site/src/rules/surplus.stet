// The whole road's surplus of soil, and how that changes with its height.
must only panic explicitly

import ./design { Design }
import ./survey { max_stations }
import ./volumes { Portion, RoadHeight, higher_has_less, max_volume, own_walls_give_surplus }

// The soil that's left once every embankment is built. It's negative if there isn't enough.
pub fn surplus_at(portions: [Portion], design: Design, height: RoadHeight) -> Int {
  require portions.size <= max_stations
  claim result.abs() <= portions.size * max_volume

  portions.sum(portion => portion.volumes(design, height).surplus())
}

// The surplus at one end of a range of heights, with the walls that the limit gives at the other.
pub fn surplus_bound(
  portions: [Portion],
  design: Design,
  end: RoadHeight,
  other_end: RoadHeight,
) -> Int {
  require portions.size <= max_stations

  // From the low end it's the most that any height in the range leaves, and from the high end the
  // least.
  claim every height: RoadHeight {
    (if end <= height <= other_end { surplus_at(portions, design, height) <= result })
      and (if other_end <= height <= end { surplus_at(portions, design, height) >= result })
  }

  bound = portions.sum(portion => portion.surplus_with(design, end, other_end))
  prove every height: RoadHeight {
    (if end <= height <= other_end { surplus_at(portions, design, height) <= bound })
      and (if other_end <= height <= end { surplus_at(portions, design, height) >= bound })
  } by {
    if end <= height <= other_end { lies_between(portions, design, end, height, other_end) }
    if other_end <= height <= end { lies_between(portions, design, other_end, height, end) }
  }

  bound
}

proof fn lies_between(
  portions: [Portion],
  design: Design,
  low: RoadHeight,
  height: RoadHeight,
  high: RoadHeight,
) {
  require portions.size <= max_stations and low <= height <= high
  claim surplus_at(portions, design, height)
    <= portions.sum(it => it.surplus_with(design, low, high))
  claim surplus_at(portions, design, height)
    >= portions.sum(it => it.surplus_with(design, high, low))

  prove every portion in portions {
    portion.surplus_with(design, high, low)
      <= portion.volumes(design, height).surplus()
      <= portion.surplus_with(design, low, high)
  } by {
    own_walls_give_surplus(portion, design, height, height)
    higher_has_less(portion, design, low, height, height, high)
    higher_has_less(portion, design, height, high, low, height)
  }
}

// Without a limit the surplus only falls as the road rises, which is why halving the range finds
// the best height.
pub proof fn surplus_falls(portions: [Portion], design: Design, low: RoadHeight, high: RoadHeight) {
  require portions.size <= max_stations and low <= high and design.longest_bank is none
  claim surplus_at(portions, design, high) <= surplus_at(portions, design, low)

  prove every portion in portions {
    portion.volumes(design, high).surplus() <= portion.volumes(design, low).surplus()
  } by {
    higher_has_less(portion, design, low, high, low, high)
    own_walls_give_surplus(portion, design, low, high)
    own_walls_give_surplus(portion, design, high, low)
  }
}
