// A model of the hillside with the road built, for the sketch. The survey says nothing about the
// ground between stations, so that's blended from the stations on either side.
//
// The model is in metres, and is seen from the downhill side. Its heights have most of the road's
// rise taken out, so that a long climb doesn't shrink the picture.
import ../rules/plan { Plan, Site }
import ../rules/survey { Hand }
import ./geometry { Point, blend, point, range_of }
import ./outline { Half, half_of }

// How much ground is shown beyond each edge of the road.
pub const verge = 12.0

const slice_count = 80.0

// The most that the road is shown to climb or fall, in metres.
const greatest_climb = 5.0

// A cut across the road, `share` of the way along it. `road` is the road's height above the ground
// at the first station.
pub data Slice { share: F64, road: F64, far: Half, near: Half }

// This side is at the back of the picture.
pub fn uphill_hand(plan: Plan) -> Hand {
  tilt = plan.sites.sum(site => site.portion.station.left - site.portion.station.right)
  if tilt >= 0 { :left } else { :right }
}

// Returns the slice at each station.
pub fn surveyed_slices(plan: Plan) -> List<Slice> {
  (first, last) = (plan.distance_at(0), plan.distance_at(plan.sites.size - 1))
  uphill = uphill_hand(plan)
  start = F64(plan.height - plan.sites[0].portion.station.ground)
  (low, high) = range_of(plan.sites.map(site => metres_risen(site)))
  flattening = greatest_climb / max(high - low, greatest_climb)
  plan.sites.map(site => {
    far = half_of(site, uphill, plan.design)
    near = half_of(site, uphill.other(), plan.design)
    share = F64(site.portion.station.distance - first) / F64(last - first)
    Slice { share, road: start + metres_risen(site) * flattening, far, near }
  })
}

pub fn metres_risen(site: Site) -> F64 { F64(site.portion.level.rise) / 10_000.0 }

// Adds enough slices between the surveyed ones for the banks to look smooth.
pub fn filled_in(plan: Plan, surveyed: [Slice], banks: BankSlopes) -> List<Slice> {
  far = uphill_hand(plan)
  near = far.other()
  var slices: List<Slice> = [surveyed[0]]
  for later in 1..surveyed.size {
    (from, to) = (surveyed[later - 1], surveyed[later])
    steps = ((to.share - from.share) * slice_count).ceil().to_int_clamped(1, 100)
    for step in 1..steps {
      part = F64(step) / F64(steps)
      distance = blend(F64(plan.distance_at(later - 1)), F64(plan.distance_at(later)), part)
      slices.push(Slice {
        share: blend(from.share, to.share, part),
        road: blend(from.road, to.road, part),
        far: half_between(from.far, to.far, part, banks, is_warned_of(plan, far, distance)),
        near: half_between(from.near, to.near, part, banks, is_warned_of(plan, near, distance)),
      })
    }

    slices.push(to)
  }

  slices
}

fn is_warned_of(plan: Plan, hand: Hand, distance: F64) -> Bool {
  plan.wall_warnings.any(
    it => it.hand == hand and F64(it.stretch.from) < distance < F64(it.stretch.to)
  )
}

// Each is a rise over a run of 1.
pub data BankSlopes { cut: F64, fill: F64 }

// A station's wall or bed of rock runs halfway to the next station, as it does in the volumes. The
// only other walls are those that the plan warns of.
fn half_between(from: Half, to: Half, part: F64, banks: BankSlopes, has_warning: Bool) -> Half {
  nearest = if part < 0.5 { from } else { to }
  ground = Half {
    ..nearest,
    depth: blend(from.depth, to.depth, part),
    slope: blend(from.slope, to.slope, part),
  }

  is_steep = spread_of(nearest, ground.is_cut(), banks) == 0.0
  is_counted = [from, to].any(it => it.has_wall and it.is_cut() == ground.is_cut())
  if has_warning or (is_steep and is_counted) {
    return Half { ..ground, reach: 0.0, has_wall: true }
  }

  blended =
    blend(spread_of(from, ground.is_cut(), banks), spread_of(to, ground.is_cut(), banks), part)
  Half { ..ground, reach: ground.ground(ground.edge).y.abs() * blended, has_wall: false }
}

// How far a bank runs for each metre between the road's edge and the ground. It's 0 at a wall.
fn spread_of(half: Half, is_cut: Bool, banks: BankSlopes) -> F64 {
  if half.has_wall and half.is_cut() == is_cut { return 0.0 }
  closing = if is_cut { banks.cut - half.slope } else { banks.fill + half.slope }
  if closing > 0.0001 { 1.0 / closing } else { 0.0 }
}

// Returns the road's edge, the top of any rock in the bank, the end of the bank, and the rim of the
// picture, which may crop the bank.
pub fn surface_of(half: Half) -> List<Point> {
  is_cropped = half.reach > verge
  end = if is_cropped {
    point(half.edge + verge, half.stake().y * verge / half.reach)
  } else {
    half.stake()
  }

  rim = if is_cropped { end } else { half.ground(half.edge + verge) }
  rock = rocky_share(half)
  [point(half.edge, 0.0), point(blend(half.edge, end.x, rock), end.y * rock), end, rim]
}

fn rocky_share(half: Half) -> F64 {
  depth = half.ground(half.edge).y
  rock_depth = half.rock_depth else return 0.0
  if rock_depth < depth and not half.has_wall { 1.0 - rock_depth / depth } else { 0.0 }
}
