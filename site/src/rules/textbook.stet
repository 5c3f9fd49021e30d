// The earthwork as a textbook would work it out, from the technician's entries alone. None of this
// is run. The claims compare the program with it, so it shares no code with what it judges, except
// for `bank_slope`. Lengths are in millimetres.
import ./design { Design, bank_slope }
import ./survey { Hundredths, Survey }

// How far the ground at a station's centre line is above the road.
pub spec fn centre_depth(survey: Survey, at: Int, design: Design, height: Hundredths) -> Int {
  require 0 <= at < survey.stations.size

  run = (survey.stations[at].distance.units - survey.stations[0].distance.units) * 100
  road = height.units * 10 + run * design.grade.units / 1000
  survey.stations[at].ground.units * 10 - road
}

// How far the ground is above the road's edge, on a side with this slope.
pub spec fn edge_depth(centre: Int, slope: Int, design: Design) -> Int {
  centre + design.width.units * 50 * slope / 100
}

// Whether the bank has reached the ground, this far out from the road's edge. A cut's bank climbs
// from the edge, and a fill's falls. Heights here are in thousandths of a millimetre.
pub spec fn has_landed(out: Int, edge: Int, slope: Int, design: Design) -> Bool {
  ground = edge * 1000 + out * slope * 10
  if edge > 0 {
    out * bank_slope(design.cut_angle) >= ground
  } else {
    -out * bank_slope(design.fill_angle) <= ground
  }
}

// Whether the bank would never reach the ground, however far it ran.
pub spec fn needs_wall(centre: Int, slope: Int, design: Design) -> Bool {
  not (any out: Size {
    has_landed(out, edge_depth(centre, slope, design), slope, design)
  })
}
