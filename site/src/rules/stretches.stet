// Finds where a wall is needed between two stations that have none. The ground's height and its
// side slope change evenly from one to the next, and so does its height over the road's edge.
must only panic explicitly

import ./design { Design, bank_slope }
import ./layer { Depth }
import ./survey { Distance, SideSlope }
import ./textbook { Share, needs_wall_between }

// One edge of the road at a station. `depth` is the millimetres that the ground is above it.
pub data Edge { distance: Distance, depth: Depth, slope: SideSlope }

pub data Stretch { from: Distance, to: Distance }

// A stretch is found just when a wall is needed somewhere, and at neither station. Its ends are
// those of the wall.
pub spec fn is_true_stretch(found: Stretch?, before: Edge, after: Edge, design: Design) -> Bool {
  opaque

  is_needed = any share: Share { needs_wall_between(before, after, share, design) }
  is_at_station = before.needs_wall(design) or after.needs_wall(design)
  stretch = found else return is_at_station or not is_needed
  is_needed and not is_at_station and every share: Share {
    stretch.agrees(
      before.distance,
      after.distance,
      share,
      needs_wall_between(before, after, share, design),
    )
  }
}

pub spec fn Edge.needs_wall(self, design: Design) -> Bool {
  needs_wall_between(self, self, Share { part: 0, whole: 1 }, design)
}

// At a station, the rule for the ground between stations is the stations' own.
pub proof fn rules_agree(edge: Edge, centre: Int, design: Design) {
  require edge.depth == textbook.edge_depth(centre, edge.slope, design)
  claim edge.needs_wall(design) == textbook.needs_wall(centre, edge.slope, design)

  if not edge.needs_wall(design) {
    prove textbook.has_landed(edge.depth.abs() * 1000, edge.depth, edge.slope, design)
  }
}

// A place that needs a wall is in the stretch, and any other is outside it, give or take the
// twentieth of a metre by which its ends are rounded.
spec fn Stretch.agrees(
  self,
  start: Distance,
  end: Distance,
  share: Share,
  needs_wall: Bool,
) -> Bool {
  twentieths = 2 * share.between(start.units, end.units)
  (from, to) = (2 * @from.units, 2 * @to.units)
  if needs_wall {
    (from - 1) * share.whole <= twentieths <= (to + 1) * share.whole
  } else {
    twentieths <= (from + 1) * share.whole or twentieths >= (to - 1) * share.whole
  }
}

// Beside a station's wall there's no other to warn of: any place that needs one is joined to a
// station by it, since it can't be broken off both `earlier` and `later`.
pub proof fn runs_to_a_station(
  before: Edge,
  after: Edge,
  design: Design,
  place: Share,
  earlier: Size,
  later: Size,
) {
  require before.needs_wall(design) or after.needs_wall(design)
  require needs_wall_between(before, after, place, design)
  require earlier <= place.part <= later <= place.whole
  claim needs_wall_between(before, after, Share { ..place, part: earlier }, design)
    or needs_wall_between(before, after, Share { ..place, part: later }, design)

  (cut, fill) = (bank_slope(design.cut_angle), bank_slope(design.fill_angle))
  stays_between(before.depth, after.depth, place, earlier, later)
  stays_between(before.slope * 10 - cut, after.slope * 10 - cut, place, earlier, later)
  stays_between(before.slope * 10 + fill, after.slope * 10 + fill, place, earlier, later)
}

// A value that changes evenly keeps its sign between two places that agree on it.
proof fn stays_between(first: Int, last: Int, place: Share, earlier: Size, later: Size) {
  require earlier <= place.part <= later <= place.whole

  spec here = place.between(first, last)
  spec behind = Share { ..place, part: earlier }.between(first, last)
  spec ahead = Share { ..place, part: later }.between(first, last)
  claim min(first * place.whole, here) <= behind <= max(first * place.whole, here)
  claim min(last * place.whole, here) <= ahead <= max(last * place.whole, here)
  claim min(first, last) * place.whole <= here <= max(first, last) * place.whole
}
