// Finds where a wall is needed between two stations that have none, or only a much lower one. The
// ground's height and its side slope change evenly from one to the next, and so does its height
// over the road's edge.
must only panic explicitly

import ./design { Design, bank_slope }
import ./layer { Depth }
import ./survey { Distance, SideSlope, Tenths }
import ./textbook { Share, never_lands_between }

// One edge of the road at a station. `depth` is the millimetres that the ground is above it.
pub data Edge { distance: Distance, depth: Depth, slope: SideSlope }

// The millimetres by which a station's wall may grow beside it without a warning.
const max_growth = 500

// It has a `greatest_height`, in metres, if it's a part of a station's wall.
pub data Stretch { from: Distance, to: Distance, greatest_height: Tenths? = none }

// A stretch is found just when a wall is needed somewhere and at neither station, or when one
// station's wall stops short of the other, and grows by over half a metre. Its ends are those of
// the wall.
pub spec fn is_true_stretch(found: Stretch?, before: Edge, after: Edge, design: Design) -> Bool {
  opaque

  is_due = any share: Share {
    height = share.between(before.depth, after.depth).abs()
    never_lands_between(before, after, share, design)
      and match (before.never_lands(design), after.never_lands(design)) {
        (false, false) => true
        (true, false) => height > (before.depth.abs() + 500) * share.whole
        (false, true) => height > (after.depth.abs() + 500) * share.whole
        (true, true) => false
      }
  }

  stretch = found else return not is_due
  is_due and stretch.has_true_height(before, after, design) and every share: Share {
    stretch.agrees(
      before.distance,
      after.distance,
      share,
      never_lands_between(before, after, share, design),
    )
  }
}

// Only a station's wall is given a height, which is its greatest, give or take 5 cm.
spec fn Stretch.has_true_height(self, before: Edge, after: Edge, design: Design) -> Bool {
  is_at_station = before.never_lands(design) or after.never_lands(design)
  greatest = @greatest_height else return not is_at_station
  is_reached = any share: Share {
    never_lands_between(before, after, share, design)
      and share.between(before.depth, after.depth).abs()
        >= (greatest.units * 100 - 50) * share.whole
  }

  is_at_station and is_reached and every share: Share {
    not never_lands_between(before, after, share, design)
      or share.between(before.depth, after.depth).abs() <= (greatest.units * 100 + 50) * share.whole
  }
}

// Wherever a bank would never land, the wall is either in the stretch that was found, or is at most
// half a metre higher than a wall at one of the two stations.
pub spec fn hides_no_wall(found: Stretch?, before: Edge, after: Edge, design: Design) -> Bool {
  opaque

  every share: Share {
    height = share.between(before.depth, after.depth).abs()
    not never_lands_between(before, after, share, design)
      or (found is some(stretch) and stretch.agrees(before.distance, after.distance, share, true))
      or (before.never_lands(design) and height <= (before.depth.abs() + 500) * share.whole)
      or (after.never_lands(design) and height <= (after.depth.abs() + 500) * share.whole)
  }
}

pub spec fn Edge.never_lands(self, design: Design) -> Bool {
  never_lands_between(self, self, Share { part: 0, whole: 1 }, design)
}

// At a station, the rule for the ground between stations is the stations' own.
pub proof fn rules_agree(edge: Edge, centre: Int, design: Design) {
  require edge.depth == textbook.edge_depth(centre, edge.slope, design)
  claim edge.never_lands(design) == textbook.never_lands(centre, edge.slope, design)

  if not edge.never_lands(design) {
    prove textbook.has_landed(edge.depth.abs() * 1000, edge.depth, edge.slope, design)
  }
}

// A place that needs a wall is in the stretch, and any other is outside it, give or take the
// twentieth of a metre by which its ends are rounded.
spec fn Stretch.agrees(
  self,
  start: Distance,
  end: Distance,
  share: Share,
  is_walled: Bool,
) -> Bool {
  twentieths = 2 * share.between(start.units, end.units)
  (from, to) = (2 * @from.units, 2 * @to.units)
  if is_walled {
    (from - 1) * share.whole <= twentieths <= (to + 1) * share.whole
  } else {
    twentieths <= (from + 1) * share.whole or twentieths >= (to - 1) * share.whole
  }
}

pub fn stretch_between(before: Edge, after: Edge, design: Design) -> Stretch? {
  require before.distance < after.distance
  claim is_true_stretch(result, before, after, design)
  claim hides_no_wall(result, before, after, design)

  cut = (before.cut_bank(design), after.cut_bank(design))
  fill = (before.fill_bank(design), after.fill_bank(design))
  prove every share: Share {
    never_lands_between(before, after, share, design)
      == (misses(cut.0, cut.1, share) or misses(fill.0, fill.1, share))
  }

  (in_cut, in_fill) = (missed_stretch(cut.0, cut.1), missed_stretch(fill.0, fill.1))

  // The edge crosses the ground only once, so there can't be a stretch of each kind.
  prove if in_cut is not none {
    in_fill is none and not fill.0.never_lands() and not fill.1.never_lands()
  }

  in_cut else in_fill else grown_stretch(cut.0, cut.1) else grown_stretch(fill.0, fill.1)
}

// A cut's bank or a fill's, tried at an edge whichever kind that needs. It has a `height` to make
// up, which is negative for the wrong kind. `closing` is how much steeper it is than the ground.
data TrialBank { distance: Distance, height: Depth, closing: Int where -20_000 <= it <= 20_000 }

fn Edge.cut_bank(self, design: Design) -> TrialBank {
  TrialBank {
    distance: @distance,
    height: @depth,
    closing: bank_slope(design.cut_angle) - @slope * 10,
  }
}

fn Edge.fill_bank(self, design: Design) -> TrialBank {
  TrialBank {
    distance: @distance,
    height: -@depth,
    closing: bank_slope(design.fill_angle) + @slope * 10,
  }
}

spec fn TrialBank.never_lands(self) -> Bool { @height > 0 and @closing <= 0 }

spec fn misses(before: TrialBank, after: TrialBank, share: Share) -> Bool {
  share.between(before.height, after.height) > 0
    and share.between(before.closing, after.closing) <= 0
}

// One station is too steep for the bank but has none, and the other has one that lands. A wall lies
// between them if the bank begins before the ground has eased.
fn begins_too_soon(steep: TrialBank, gentle: TrialBank) -> Bool {
  steep.closing <= 0 < gentle.closing
    and steep.height <= 0 < gentle.height
    and steep.closing * gentle.height < steep.height * gentle.closing
}

// Returns where a bank of one kind would miss the ground, unless that takes in a station.
fn missed_stretch(before: TrialBank, after: TrialBank) -> Stretch? {
  require before.distance < after.distance
  claim if result is none and not before.never_lands() and not after.never_lands() {
    every share: Share { not misses(before, after, share) }
  }

  claim if result is not none {
    any share: Share { misses(before, after, share) }
  }

  claim if result is some(stretch) {
    every share: Share {
      stretch.agrees(before.distance, after.distance, share, misses(before, after, share))
    }
  }

  prove every share: Share {
    if misses(before, after, share) and not before.never_lands() and not after.never_lands() {
      begins_too_soon(before, after) or begins_too_soon(after, before)
    }
  } by {
    if before.closing <= 0 {
      must_begin_too_soon(before, after, share.whole - share.part, share.part)
    } else {
      must_begin_too_soon(after, before, share.part, share.whole - share.part)
    }
  }

  if not (begins_too_soon(before, after) or begins_too_soon(after, before)) { return none }
  prove misses(before, after, Share {
    part: before.closing.abs(),
    whole: before.closing.abs() + after.closing.abs(),
  })

  begins = zero_between(before.distance, after.distance, before.height.abs(), after.height.abs())
  eases = zero_between(before.distance, after.distance, before.closing.abs(), after.closing.abs())
  if before.closing <= 0 {
    Stretch { from: begins, to: eases }
  } else {
    Stretch { from: eases, to: begins }
  }
}

// There's no other way for a bank to miss the ground between two stations where it doesn't.
proof fn must_begin_too_soon(steep: TrialBank, gentle: TrialBank, near: Int, far: Int) {
  require near >= 0 and far >= 0 and not steep.never_lands() and not gentle.never_lands()
  require steep.height * near + gentle.height * far > 0
  require steep.closing * near + gentle.closing * far <= 0
  require steep.closing <= 0
  claim begins_too_soon(steep, gentle)
}

// A station's wall runs toward the next until the ground eases, and may be much higher by then.
fn grows_too_high(steep: TrialBank, gentle: TrialBank) -> Bool {
  steep.height > 0
    and steep.closing <= 0 < gentle.closing
    and (gentle.height - steep.height) * -steep.closing
      > max_growth * (gentle.closing - steep.closing)
}

// Returns the part of a station's wall that lies between the two, if it grows too high there.
fn grown_stretch(before: TrialBank, after: TrialBank) -> Stretch? {
  require before.distance < after.distance
  claim if result is none and (before.never_lands() or after.never_lands()) {
    every share: Share {
      height = share.between(before.height, after.height)
      not misses(before, after, share)
        or (before.never_lands() and height <= (before.height + max_growth) * share.whole)
        or (after.never_lands() and height <= (after.height + max_growth) * share.whole)
    }
  }

  claim if result is some(stretch) {
    wall = if before.never_lands() { before } else { after }
    peak = Share { part: before.closing.abs(), whole: before.closing.abs() + after.closing.abs() }
    height = peak.between(before.height, after.height)
    before.never_lands() != after.never_lands()
      and min(before.height, after.height) > 0
      and misses(before, after, peak)
      and height > (wall.height + max_growth) * peak.whole
      and stretch.greatest_height is some(greatest)
      and height >= (greatest.units * 100 - 50) * peak.whole
  }

  claim if result is some(stretch) and stretch.greatest_height is some(greatest) {
    every share: Share {
      is_walled = misses(before, after, share)
      height = share.between(before.height, after.height)
      stretch.agrees(before.distance, after.distance, share, is_walled)
        and (not is_walled or height <= (greatest.units * 100 + 50) * share.whole)
    }
  }

  if not (grows_too_high(before, after) or grows_too_high(after, before)) {
    proof peaks_where_it_eases(before, after, before.height + max_growth)
    proof peaks_where_it_eases(before, after, after.height + max_growth)
    return none
  }

  (first, last) = (before.closing.abs(), after.closing.abs())
  eases = zero_between(before.distance, after.distance, first, last)
  (weighted, change) = (before.height * last + after.height * first, first + last)
  greatest_height = Tenths.units((weighted + 50 * change) / (100 * change))
  proof peaks_where_it_eases(before, after, greatest_height.units * 100 + 50)
  if before.closing <= 0 {
    Stretch { from: before.distance, to: eases, greatest_height }
  } else {
    Stretch { from: eases, to: after.distance, greatest_height }
  }
}

// A wall that's within a bound at its station, and where the ground eases, is within it all along.
proof fn peaks_where_it_eases(before: TrialBank, after: TrialBank, bound: Int) {
  spec wall = if before.closing <= 0 { before } else { after }
  spec gentle = if before.closing <= 0 { after } else { before }
  spec is_within = wall.closing <= 0 < gentle.closing
    and wall.height <= bound
    and (gentle.height - bound) * -wall.closing <= (bound - wall.height) * gentle.closing
  claim every share: Share {
    if is_within and misses(before, after, share) {
      share.between(before.height, after.height) <= bound * share.whole
    }
  }

  prove every share: Share {
    if is_within and misses(before, after, share) {
      share.between(before.height, after.height) <= bound * share.whole
    }
  } by {
    far = if before.closing <= 0 { share.part } else { share.whole - share.part }
    stays_under(wall, gentle, bound, share.whole - far, far)
  }
}

// `near` and `far` are the weights of the wall's station and the other, at some place between them.
proof fn stays_under(wall: TrialBank, gentle: TrialBank, bound: Int, near: Size, far: Size) {
  spec room = bound - wall.height
  spec excess = gentle.height - bound
  claim if gentle.closing > 0
      and room >= 0
      and excess * -wall.closing <= room * gentle.closing
      and far * gentle.closing <= near * -wall.closing {
    excess * far <= room * near
  }
}

// Returns where a value passes zero, if it's `first` short of that at the start, and `last` past it
// at the end.
fn zero_between(start: Distance, end: Distance, first: Depth, last: Depth) -> Distance {
  require start < end and first >= 0 and last >= 0 and first + last > 0
  claim every share: Share { is_near_zero(result, start, end, first, last, share) }

  (length, change) = ((end - start).units, first + last)
  run = (2 * length * first + change) / (2 * change)
  zero = Tenths.units(start.units + run)
  prove every share: Share { is_near_zero(zero, start, end, first, last, share) } by {
    scaled(2 * run - 1, 2 * length, first, change, share.part, share.whole)
    scaled(-2 * run - 1, 2 * length, -first, change, -share.part, share.whole)
  }

  zero
}

spec fn is_near_zero(
  zero: Distance,
  start: Distance,
  end: Distance,
  first: Int,
  last: Int,
  share: Share,
) -> Bool {
  twentieths = 2 * share.between(start.units, end.units)
  (share.between(-first, last) < 0 or twentieths >= (2 * zero.units - 1) * share.whole)
    and (share.between(-first, last) > 0 or twentieths <= (2 * zero.units + 1) * share.whole)
}

// A bound on one fraction of a length holds for any greater fraction.
proof fn scaled(bound: Int, length: Int, less: Int, out_of: Int, part: Int, whole: Int) {
  require length > 0 and out_of > 0 and whole > 0 and bound * out_of <= length * less
  claim if less * whole <= part * out_of { bound * whole <= length * part }
}

// If either station has a wall whose bank never lands, no wall stands apart between the two. Each
// place with one is joined to a station, since it can't be broken off both `earlier` and `later`.
// So one stretch is all that there can be to warn of, which is a station's wall that grows.
pub proof fn runs_to_a_station(
  before: Edge,
  after: Edge,
  design: Design,
  place: Share,
  earlier: Size,
  later: Size,
) {
  require before.never_lands(design) or after.never_lands(design)
  require never_lands_between(before, after, place, design)
  require earlier <= place.part <= later <= place.whole
  claim never_lands_between(before, after, Share { ..place, part: earlier }, design)
    or never_lands_between(before, after, Share { ..place, part: later }, design)

  (cut, fill) = (bank_slope(design.cut_angle), bank_slope(design.fill_angle))
  stays_between(before.depth, after.depth, place, earlier, later)
  stays_between(before.slope * 10 - cut, after.slope * 10 - cut, place, earlier, later)
  stays_between(before.slope * 10 + fill, after.slope * 10 + fill, place, earlier, later)
}

// A value that changes evenly keeps its sign between two places that agree on it.
proof fn stays_between(first: Int, last: Int, place: Share, earlier: Size, later: Size) {
  require earlier <= place.part <= later <= place.whole

  spec here = place.between(first, last)
  spec behind = Share { ..place, part: earlier }.between(first, last)
  spec ahead = Share { ..place, part: later }.between(first, last)
  claim min(first * place.whole, here) <= behind <= max(first * place.whole, here)
  claim min(last * place.whole, here) <= ahead <= max(last * place.whole, here)
  claim min(first, last) * place.whole <= here <= max(first, last) * place.whole
}
