// What it means for stretches.stet to find the right stretch of wall. None of this is run.
import ./design { Design }
import ./stretches { Edge, Stretch, TrialBank }
import ./survey { Distance }
import ./textbook { Share, never_lands_between }

// A stretch is found just when a wall is needed somewhere and at neither station, or when one
// station's wall stops short of the other, and grows by over half a metre. Its ends are those of
// the wall.
pub spec fn is_true_stretch(found: Stretch?, before: Edge, after: Edge, design: Design) -> Bool {
  opaque

  is_due = any share: Share {
    height = share.between(before.depth, after.depth).abs()
    never_lands_between(before, after, share, design)
      and match (before.never_lands(design), after.never_lands(design)) {
        (false, false) => true
        (true, false) => height > (before.depth.abs() + 500) * share.whole
        (false, true) => height > (after.depth.abs() + 500) * share.whole
        (true, true) => false
      }
  }

  stretch = found else return not is_due
  is_due and has_true_height(stretch, before, after, design) and every share: Share {
    agrees(
      stretch,
      before.distance,
      after.distance,
      share,
      never_lands_between(before, after, share, design),
    )
  }
}

// Only a station's wall is given a height, which is its greatest, give or take 5 cm.
spec fn has_true_height(stretch: Stretch, before: Edge, after: Edge, design: Design) -> Bool {
  is_at_station = before.never_lands(design) or after.never_lands(design)
  greatest = stretch.greatest_height else return not is_at_station
  is_reached = any share: Share {
    never_lands_between(before, after, share, design)
      and share.between(before.depth, after.depth).abs()
        >= (greatest.units * 100 - 50) * share.whole
  }

  is_at_station and is_reached and every share: Share {
    not never_lands_between(before, after, share, design)
      or share.between(before.depth, after.depth).abs() <= (greatest.units * 100 + 50) * share.whole
  }
}

// Wherever a bank would never land, the wall is either in the stretch that was found, or is at most
// half a metre higher than a wall at one of the two stations.
pub spec fn hides_no_wall(found: Stretch?, before: Edge, after: Edge, design: Design) -> Bool {
  opaque

  every share: Share {
    height = share.between(before.depth, after.depth).abs()
    not never_lands_between(before, after, share, design)
      or (found is some(stretch) and agrees(stretch, before.distance, after.distance, share, true))
      or (before.never_lands(design) and height <= (before.depth.abs() + 500) * share.whole)
      or (after.never_lands(design) and height <= (after.depth.abs() + 500) * share.whole)
  }
}

// A place that needs a wall is in the stretch, and any other is outside it, give or take the
// twentieth of a metre by which its ends are rounded.
spec fn agrees(
  stretch: Stretch,
  start: Distance,
  end: Distance,
  share: Share,
  is_walled: Bool,
) -> Bool {
  twentieths = 2 * share.between(start.units, end.units)
  (from, to) = (2 * stretch.from.units, 2 * stretch.to.units)
  if is_walled {
    (from - 1) * share.whole <= twentieths <= (to + 1) * share.whole
  } else {
    twentieths <= (from + 1) * share.whole or twentieths >= (to - 1) * share.whole
  }
}

// Whether a bank of this kind would never land, this far from one station to the next.
pub spec fn misses(before: TrialBank, after: TrialBank, share: Share) -> Bool {
  share.between(before.height, after.height) > 0
    and share.between(before.closing, after.closing) <= 0
}

// Where a bank of one kind misses the ground, a stretch is found, unless a station's bank does too.
pub spec fn is_missed_stretch(found: Stretch?, before: TrialBank, after: TrialBank) -> Bool {
  stretch = found
    else return before.never_lands()
      or after.never_lands()
      or every share: Share { not misses(before, after, share) }

  is_missed = any share: Share { misses(before, after, share) }
  is_missed and every share: Share {
    agrees(stretch, before.distance, after.distance, share, misses(before, after, share))
  }
}

// A stretch is found just when a station's wall of one kind grows by over half a metre. It has that
// wall's ends, and its height where the ground eases, which is its greatest.
pub spec fn is_grown_stretch(found: Stretch?, before: TrialBank, after: TrialBank) -> Bool {
  stretch = found else return stays_low(before, after)
  greatest = stretch.greatest_height else return false
  wall = if before.never_lands() { before } else { after }
  change = before.closing.abs() + after.closing.abs()
  if change == 0 { return false }
  peak = Share { part: before.closing.abs(), whole: change }
  peak_height = peak.between(before.height, after.height)
  before.never_lands() != after.never_lands()
    and min(before.height, after.height) > 0
    and misses(before, after, peak)
    and peak_height > (wall.height + 500) * peak.whole
    and peak_height >= (greatest.units * 100 - 50) * peak.whole
    and every share: Share {
      is_walled = misses(before, after, share)
      height = share.between(before.height, after.height)
      agrees(stretch, before.distance, after.distance, share, is_walled)
        and (not is_walled or height <= (greatest.units * 100 + 50) * share.whole)
    }
}

spec fn stays_low(before: TrialBank, after: TrialBank) -> Bool {
  not (before.never_lands() or after.never_lands()) or every share: Share {
    height = share.between(before.height, after.height)
    not misses(before, after, share)
      or (before.never_lands() and height <= (before.height + 500) * share.whole)
      or (after.never_lands() and height <= (after.height + 500) * share.whole)
  }
}

pub spec fn is_near_zero(
  zero: Distance,
  start: Distance,
  end: Distance,
  first: Int,
  last: Int,
  share: Share,
) -> Bool {
  twentieths = 2 * share.between(start.units, end.units)
  (share.between(-first, last) < 0 or twentieths >= (2 * zero.units - 1) * share.whole)
    and (share.between(-first, last) > 0 or twentieths <= (2 * zero.units + 1) * share.whole)
}
