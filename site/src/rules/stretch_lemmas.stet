// The lemmas about walls between stations. None of this is run.
import ./design { Design, bank_slope }
import ./stretch_specs { misses }
import ./stretches { Edge, TrialBank, begins_too_soon }
import ./textbook { Share, never_lands_between }

// At a station, the rule for the ground between stations is the stations' own.
pub proof fn rules_agree(edge: Edge, centre: Int, design: Design) {
  require edge.depth == textbook.edge_depth(centre, edge.slope, design)
  claim edge.never_lands(design) == textbook.never_lands(centre, edge.slope, design)

  if not edge.never_lands(design) {
    prove textbook.has_landed(edge.depth.abs() * 1000, edge.depth, edge.slope, design)
  }
}

// The edge crosses the ground only once, so a cut's stretch leaves no room for a fill's wall.
pub proof fn one_kind_at_most(
  cut_before: TrialBank,
  cut_after: TrialBank,
  fill_before: TrialBank,
  fill_after: TrialBank,
) {
  require fill_before.height == -cut_before.height and fill_after.height == -cut_after.height
  require cut_before.closing + fill_before.closing > 0
  require cut_before.closing + fill_before.closing == cut_after.closing + fill_after.closing
  claim if begins_too_soon(cut_before, cut_after) or begins_too_soon(cut_after, cut_before) {
    not (begins_too_soon(fill_before, fill_after) or begins_too_soon(fill_after, fill_before))
      and not (fill_before.never_lands() or fill_after.never_lands())
  }
}

// There's no other way for a bank to miss the ground between two stations where it doesn't.
pub proof fn misses_only_if_too_soon(before: TrialBank, after: TrialBank) {
  claim every share: Share {
    if misses(before, after, share) and not before.never_lands() and not after.never_lands() {
      begins_too_soon(before, after) or begins_too_soon(after, before)
    }
  }

  prove every share: Share {
    if misses(before, after, share) and not before.never_lands() and not after.never_lands() {
      begins_too_soon(before, after) or begins_too_soon(after, before)
    }
  } by {
    if before.closing <= 0 {
      must_begin_too_soon(before, after, share.whole - share.part, share.part)
    } else {
      must_begin_too_soon(after, before, share.part, share.whole - share.part)
    }
  }
}

proof fn must_begin_too_soon(steep: TrialBank, gentle: TrialBank, near: Int, far: Int) {
  require near >= 0 and far >= 0 and not steep.never_lands() and not gentle.never_lands()
  require steep.height * near + gentle.height * far > 0
  require steep.closing * near + gentle.closing * far <= 0
  require steep.closing <= 0
  claim begins_too_soon(steep, gentle)
}

// A wall that's within a bound at its station, and where the ground eases, is within it all along.
pub proof fn peaks_where_it_eases(before: TrialBank, after: TrialBank, bound: Int) {
  spec wall = if before.closing <= 0 { before } else { after }
  spec gentle = if before.closing <= 0 { after } else { before }
  spec is_within = wall.closing <= 0 < gentle.closing
    and wall.height <= bound
    and (gentle.height - bound) * -wall.closing <= (bound - wall.height) * gentle.closing
  claim every share: Share {
    if is_within and misses(before, after, share) {
      share.between(before.height, after.height) <= bound * share.whole
    }
  }

  prove every share: Share {
    if is_within and misses(before, after, share) {
      share.between(before.height, after.height) <= bound * share.whole
    }
  } by {
    far = if before.closing <= 0 { share.part } else { share.whole - share.part }
    stays_under(wall, gentle, bound, share.whole - far, far)
  }
}

// `near` and `far` are the weights of the wall's station and the other, at some place between them.
proof fn stays_under(wall: TrialBank, gentle: TrialBank, bound: Int, near: Size, far: Size) {
  spec room = bound - wall.height
  spec excess = gentle.height - bound
  claim if gentle.closing > 0
      and room >= 0
      and excess * -wall.closing <= room * gentle.closing
      and far * gentle.closing <= near * -wall.closing {
    excess * far <= room * near
  }
}

// A bound on one fraction of a length holds for any greater fraction.
pub proof fn scaled(bound: Int, length: Int, less: Int, out_of: Int, part: Int, whole: Int) {
  require length > 0 and out_of > 0 and whole > 0 and bound * out_of <= length * less
  claim if less * whole <= part * out_of { bound * whole <= length * part }
}

// If either station has a wall whose bank never lands, no wall stands apart between the two. Each
// place with one is joined to a station, since it can't be broken off both `earlier` and `later`.
// So one stretch is all that there can be to warn of, which is a station's wall that grows.
pub proof fn runs_to_a_station(
  before: Edge,
  after: Edge,
  design: Design,
  place: Share,
  earlier: Size,
  later: Size,
) {
  require before.never_lands(design) or after.never_lands(design)
  require never_lands_between(before, after, place, design)
  require earlier <= place.part <= later <= place.whole
  claim never_lands_between(before, after, Share { ..place, part: earlier }, design)
    or never_lands_between(before, after, Share { ..place, part: later }, design)

  (cut, fill) = (bank_slope(design.cut_angle), bank_slope(design.fill_angle))
  stays_between(before.depth, after.depth, place, earlier, later)
  stays_between(before.slope * 10 - cut, after.slope * 10 - cut, place, earlier, later)
  stays_between(before.slope * 10 + fill, after.slope * 10 + fill, place, earlier, later)
}

// A value that changes evenly keeps its sign between two places that agree on it.
proof fn stays_between(first: Int, last: Int, place: Share, earlier: Size, later: Size) {
  require earlier <= place.part <= later <= place.whole

  spec here = place.between(first, last)
  spec behind = Share { ..place, part: earlier }.between(first, last)
  spec ahead = Share { ..place, part: later }.between(first, last)
  claim min(first * place.whole, here) <= behind <= max(first * place.whole, here)
  claim min(last * place.whole, here) <= ahead <= max(last * place.whole, here)
  claim min(first, last) * place.whole <= here <= max(first, last) * place.whole
}
