// The shapes that make up half of a cross-section. They're in metres, with x running outward from
// the centre line, and y upward from the road.
import ../rules/design { Design }
import ../rules/plan { Site }
import ../rules/survey { Hand }
import ./geometry { Point, clipped, point }

// `reach` is how far the bank runs beyond the edge, which is nothing at a wall.
pub data Half { edge: F64, depth: F64, slope: F64, rock_depth: F64?, reach: F64, has_wall: Bool }

pub fn half_of(site: Site, hand: Hand, design: Design) -> Half {
  side = site.section.side(hand)
  Half {
    edge: F64(design.width) / 2.0,
    depth: F64(site.section.depth) / 1000.0,
    slope: F64(site.portion.station.slope(hand)) / 100.0,
    rock_depth: site.portion.station.rock.map(depth => F64(depth)),
    reach: if side.bank is :slope(reach) { F64(reach) / 1000.0 } else { 0.0 },
    has_wall: side.has_wall(),
  }
}

pub fn Half.ground(self, out: F64) -> Point { point(out, @depth + @slope * out) }

pub fn Half.is_cut(self) -> Bool { @ground(@edge).y > 0.0 }

// Where the bank or the wall meets the ground.
pub fn Half.stake(self) -> Point { @ground(@edge + @reach) }

pub fn Half.finished_line(self) -> List<Point> { [point(0.0, 0.0), point(@edge, 0.0), @stake()] }

pub fn Half.soil(self) -> List<Point> {
  cut = clipped(@closed_at(1.0), it => @cover(it))
  rock_depth = @rock_depth else return cut
  clipped(cut, it => rock_depth - @cover(it))
}

pub fn Half.rock(self) -> List<Point> {
  rock_depth = @rock_depth else return []
  clipped(@closed_at(1.0), it => @cover(it) - rock_depth)
}

pub fn Half.fill(self) -> List<Point> { clipped(@closed_at(-1.0), it => -@cover(it)) }

// How far a point is below the ground.
fn Half.cover(self, spot: Point) -> F64 { @ground(spot.x).y - spot.y }

// Returns all that's above the finished line, or below it if `direction` is -1, out to the stake.
fn Half.closed_at(self, direction: F64) -> List<Point> {
  beyond = direction * (@depth.abs() + @stake().y.abs() + 1.0)
  @finished_line() + [point(@stake().x, beyond), point(0.0, beyond)]
}
