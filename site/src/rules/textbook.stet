// The earthwork as a textbook would work it out, from the technician's entries alone. None of this
// is run. The claims compare the program with it, so it shares no code with what it judges, except
// for `bank_slope`. Lengths are in millimetres.
import ./design { Design, bank_slope }
import ./stretches { Edge }
import ./survey { Grade, Hundredths, Station, Survey }

// The grade from a station onward is the latest break's, or else the one that starts the road.
pub spec fn grade_from(survey: Survey, at: Int, design: Design) -> Grade {
  require 0 <= at < survey.stations.size

  if at == 0 { return design.grade }
  survey.stations[at].new_grade else grade_from(survey, at - 1, design)
}

// The rise of each grade before a station, all added up, in tenths of a millimetre.
pub spec fn rise(survey: Survey, at: Int, design: Design) -> Int {
  require 0 <= at < survey.stations.size
  claim result.abs()
    <= (survey.stations[at].distance.units - survey.stations[0].distance.units) * 250

  if at == 0 { return 0 }
  run = survey.stations[at].distance.units - survey.stations[at - 1].distance.units
  rise(survey, at - 1, design) + run * grade_from(survey, at - 1, design).units
}

// A blank limit allows any grade that can be entered.
pub spec fn is_too_steep(grade: Grade, design: Design) -> Bool {
  (design.steepest_climb is some(climb) and grade.units > climb.units)
    or (design.steepest_descent is some(descent) and -grade.units > descent.units)
}

// How far the ground at a station's centre line is above the road.
pub spec fn centre_depth(survey: Survey, at: Int, design: Design, height: Hundredths) -> Int {
  require 0 <= at < survey.stations.size

  road = height.units * 10 + rise(survey, at, design) / 10
  survey.stations[at].ground.units * 10 - road
}

// How far the ground is above the road's edge, on a side with this slope.
pub spec fn edge_depth(centre: Int, slope: Int, design: Design) -> Int {
  centre + design.width.units * 50 * slope / 100
}

// Whether the bank has reached the ground, this far out from the road's edge. A cut's bank climbs
// from the edge, and a fill's falls. Heights here are in thousandths of a millimetre.
pub spec fn has_landed(out: Int, edge: Int, slope: Int, design: Design) -> Bool {
  ground = edge * 1000 + out * slope * 10
  if edge > 0 {
    out * bank_slope(design.cut_angle) >= ground
  } else {
    -out * bank_slope(design.fill_angle) <= ground
  }
}

// Whether the bank would never reach the ground, however far it ran.
pub spec fn never_lands(centre: Int, slope: Int, design: Design) -> Bool {
  not (any out: Size {
    has_landed(out, edge_depth(centre, slope, design), slope, design)
  })
}

// Whether the bank would run further than the limit. Its run is counted in whole millimetres, so it
// would if it hasn't yet gone through the ground, a millimetre beyond that.
pub spec fn runs_too_far(centre: Int, slope: Int, design: Design) -> Bool {
  longest = design.longest_bank else return false
  (out, edge) = (longest.units * 100 + 1, edge_depth(centre, slope, design))
  ground = edge * 1000 + out * slope * 10
  (edge > 0 and out * bank_slope(design.cut_angle) <= ground)
    or (edge < 0 and -out * bank_slope(design.fill_angle) >= ground)
}

// Whether a station has a wall on this side, for either reason.
pub spec fn has_wall(centre: Int, slope: Int, design: Design) -> Bool {
  never_lands(centre, slope, design) or runs_too_far(centre, slope, design)
}

// Any fraction of the way from one station to the next.
pub data Share { part: Size, whole: Size } where part <= whole and whole > 0

// What a value that changes evenly has come to there, times `whole`.
pub spec fn Share.between(self, first: Int, last: Int) -> Int {
  first * (@whole - @part) + last * @part
}

// A bank never lands on ground that runs away from it at its own slope, or more.
pub spec fn never_lands_between(before: Edge, after: Edge, share: Share, design: Design) -> Bool {
  depth = share.between(before.depth, after.depth)
  slope = share.between(before.slope, after.slope) * 10
  (depth > 0 and slope >= bank_slope(design.cut_angle) * share.whole)
    or (depth < 0 and -slope >= bank_slope(design.fill_angle) * share.whole)
}

// The areas below are in thousandths of a square metre. A wall leaves only the road's bed to count.
pub spec fn cut_area(station: Station, design: Design, centre: Int) -> Int {
  half_cut(centre, 0, station.left, design) + half_cut(centre, 0, station.right, design)
}

// The rock's surface is like the ground's, but lower.
pub spec fn rock_area(station: Station, design: Design, centre: Int) -> Int {
  rock = station.rock else return 0
  cover = rock.units * 10
  half_cut(centre, cover, station.left, design) + half_cut(centre, cover, station.right, design)
}

pub spec fn fill_area(station: Station, design: Design, centre: Int) -> Int {
  half_fill(centre, station.left, design) + half_fill(centre, station.right, design)
}

// The part of a cut that's more than `cover` below the ground. A wall goes by the whole cut.
pub spec fn half_cut(centre: Int, cover: Int, slope: Int, design: Design) -> Int {
  opaque

  edge = edge_depth(centre - cover, slope, design)
  bed = bed_area(centre - cover, edge, design.width.units * 50)
  if edge <= 0 or has_wall(centre, slope, design) { return bed }
  bed + bank_area(edge, bank_slope(design.cut_angle) - slope * 10)
}

pub spec fn half_fill(centre: Int, slope: Int, design: Design) -> Int {
  opaque

  edge = edge_depth(centre, slope, design)
  bed = bed_area(-centre, -edge, design.width.units * 50)
  if edge >= 0 or has_wall(centre, slope, design) { return bed }
  bed + bank_area(-edge, bank_slope(design.fill_angle) + slope * 10)
}

// What stands on a bed is a trapezium, or a triangle if the ground crosses the bed.
pub spec fn bed_area(centre: Int, edge: Int, width: Int) -> Int {
  (low, high) = (min(centre, edge), max(centre, edge))
  if high <= 0 { return 0 }
  if low >= 0 { return nearest(width * (low + high), 2000) }
  nearest(width * high * high, 2000 * (high - low))
}

// A bank encloses a triangle, which is as wide as it takes to close the gap at the road's edge.
pub spec fn bank_area(gap: Int, closing: Int) -> Int { nearest(gap * gap, 2 * closing) }

// The centimetres of road that a station stands for, which go halfway to each neighbour.
pub spec fn length(survey: Survey, at: Int) -> Int {
  require 0 <= at < survey.stations.size

  here = survey.stations[at].distance.units
  behind = if at == 0 { 0 } else { here - survey.stations[at - 1].distance.units }
  ahead = if at + 1 == survey.stations.size {
    0
  } else {
    survey.stations[at + 1].distance.units - here
  }

  (behind + ahead) * 5
}

// In tenths of a cubic metre.
pub spec fn volume(area: Int, centimetres: Int) -> Int { nearest(area * centimetres, 10_000) }

pub proof fn volume_grows(less: Int, more: Int, centimetres: Int) {
  require less <= more and centimetres >= 0
  claim volume(less, centimetres) <= volume(more, centimetres)
}

spec fn nearest(amount: Int, divisor: Int) -> Int {
  if divisor <= 0 { 0 } else { (amount + divisor / 2) / divisor }
}
