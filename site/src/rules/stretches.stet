// Finds where a wall is needed between two stations that have none, or only a much lower one. The
// ground's height and its side slope change evenly from one to the next, and so does its height
// over the road's edge.
//
// What the claims here mean is in stretch_specs.stet, and their proofs are in stretch_lemmas.stet.
must only panic explicitly

import ./design { Design, bank_slope }
import ./layer { Depth }
import ./stretch_lemmas as lemmas
import ./stretch_specs {
  hides_no_wall, is_grown_stretch, is_missed_stretch, is_near_zero, is_true_stretch, misses,
}
import ./survey { Distance, SideSlope, Tenths }
import ./textbook { Share, never_lands_between }

// One edge of the road at a station. `depth` is the millimetres that the ground is above it.
pub data Edge { distance: Distance, depth: Depth, slope: SideSlope }

pub spec fn Edge.never_lands(self, design: Design) -> Bool {
  never_lands_between(self, self, Share { part: 0, whole: 1 }, design)
}

// The millimetres by which a station's wall may grow beside it without a warning.
const max_growth = 500

// It has a `greatest_height`, in metres, if it's a part of a station's wall.
pub data Stretch { from: Distance, to: Distance, greatest_height: Tenths? = none }

pub fn stretch_between(before: Edge, after: Edge, design: Design) -> Stretch? {
  require before.distance < after.distance
  claim is_true_stretch(result, before, after, design)
  claim hides_no_wall(result, before, after, design)

  cut = (before.cut_bank(design), after.cut_bank(design))
  fill = (before.fill_bank(design), after.fill_bank(design))
  prove every share: Share {
    never_lands_between(before, after, share, design)
      == (misses(cut.0, cut.1, share) or misses(fill.0, fill.1, share))
  }

  proof lemmas.one_kind_at_most(cut.0, cut.1, fill.0, fill.1)
  (in_cut, in_fill) = (missed_stretch(cut.0, cut.1), missed_stretch(fill.0, fill.1))
  in_cut else in_fill else grown_stretch(cut.0, cut.1) else grown_stretch(fill.0, fill.1)
}

// A cut's bank or a fill's, tried at an edge whichever kind that needs. It has a `height` to make
// up, which is negative for the wrong kind. `closing` is how much steeper it is than the ground.
pub data TrialBank { distance: Distance, height: Depth, closing: Int where -20_000 <= it <= 20_000 }

pub spec fn TrialBank.never_lands(self) -> Bool { @height > 0 and @closing <= 0 }

fn Edge.cut_bank(self, design: Design) -> TrialBank {
  TrialBank {
    distance: @distance,
    height: @depth,
    closing: bank_slope(design.cut_angle) - @slope * 10,
  }
}

fn Edge.fill_bank(self, design: Design) -> TrialBank {
  TrialBank {
    distance: @distance,
    height: -@depth,
    closing: bank_slope(design.fill_angle) + @slope * 10,
  }
}

// One station is too steep for the bank but has none, and the other has one that lands. A wall lies
// between them if the bank begins before the ground has eased.
pub fn begins_too_soon(steep: TrialBank, gentle: TrialBank) -> Bool {
  steep.closing <= 0 < gentle.closing
    and steep.height <= 0 < gentle.height
    and steep.closing * gentle.height < steep.height * gentle.closing
}

// Returns where a bank of one kind would miss the ground, unless that takes in a station.
fn missed_stretch(before: TrialBank, after: TrialBank) -> Stretch? {
  require before.distance < after.distance
  claim is_missed_stretch(result, before, after)
  claim (result is not none) == (begins_too_soon(before, after) or begins_too_soon(after, before))

  proof lemmas.misses_only_if_too_soon(before, after)
  if not (begins_too_soon(before, after) or begins_too_soon(after, before)) { return none }
  prove misses(before, after, Share {
    part: before.closing.abs(),
    whole: before.closing.abs() + after.closing.abs(),
  })

  begins = zero_between(before.distance, after.distance, before.height.abs(), after.height.abs())
  eases = zero_between(before.distance, after.distance, before.closing.abs(), after.closing.abs())
  if before.closing <= 0 {
    Stretch { from: begins, to: eases }
  } else {
    Stretch { from: eases, to: begins }
  }
}

// A station's wall runs toward the next until the ground eases, and may be much higher by then.
fn grows_too_high(steep: TrialBank, gentle: TrialBank) -> Bool {
  steep.height > 0
    and steep.closing <= 0 < gentle.closing
    and (gentle.height - steep.height) * -steep.closing
      > max_growth * (gentle.closing - steep.closing)
}

// Returns the part of a station's wall that lies between the two, if it grows too high there.
fn grown_stretch(before: TrialBank, after: TrialBank) -> Stretch? {
  require before.distance < after.distance
  claim is_grown_stretch(result, before, after)

  if not (grows_too_high(before, after) or grows_too_high(after, before)) {
    proof lemmas.peaks_where_it_eases(before, after, before.height + max_growth)
    proof lemmas.peaks_where_it_eases(before, after, after.height + max_growth)
    return none
  }

  (first, last) = (before.closing.abs(), after.closing.abs())
  eases = zero_between(before.distance, after.distance, first, last)
  (weighted, change) = (before.height * last + after.height * first, first + last)
  greatest_height = Tenths.units((weighted + 50 * change) / (100 * change))
  proof lemmas.peaks_where_it_eases(before, after, greatest_height.units * 100 + 50)
  if before.closing <= 0 {
    Stretch { from: before.distance, to: eases, greatest_height }
  } else {
    Stretch { from: eases, to: after.distance, greatest_height }
  }
}

// Returns where a value passes zero, if it's `first` short of that at the start, and `last` past it
// at the end.
fn zero_between(start: Distance, end: Distance, first: Depth, last: Depth) -> Distance {
  require start < end and first >= 0 and last >= 0 and first + last > 0
  claim every share: Share { is_near_zero(result, start, end, first, last, share) }

  (length, change) = ((end - start).units, first + last)
  run = (2 * length * first + change) / (2 * change)
  zero = Tenths.units(start.units + run)
  prove every share: Share { is_near_zero(zero, start, end, first, last, share) } by {
    lemmas.scaled(2 * run - 1, 2 * length, first, change, share.part, share.whole)
    lemmas.scaled(-2 * run - 1, 2 * length, -first, change, -share.part, share.whole)
  }

  zero
}
