// Turns the terrain into flat shapes, in the order in which they have to be painted.
import random
import ../rules/design { bank_slope }
import ../rules/plan { Plan }
import ./geometry { Point, Scale, blend, point, range_of }
import ./outline { Half }
import ./terrain { BankSlopes, Slice, filled_in, surface_of, surveyed_slices, uphill_hand, verge }

// A metre toward the back of the picture is drawn as this much of a metre upward, and sideways.
const recession = 0.62
const shear = 0.3

const sky_height = 36.0
const base_height = 32.0
const label_height = 20.0
const front_corner = 7

pub type Surface = grass | soil | rock | fill | wall | road | earth

// `shade` is how much darker than its surface's color a face is, in percent.
pub data Face { surface: Surface, corners: List<Point>, shade: F64 = 0.0 }
pub data Tree { foot: Point, height: F64 }

// `line` crosses the ground at a station, from the back of the picture to its front.
pub data Marker { centre: Point, line: List<Point> }

pub fn Marker.front(self) -> Point { @line[front_corner] }

pub data Sketch { faces: List<Face>, trees: List<Tree>, markers: List<Marker> }

pub fn sketch_of(plan: Plan, width: F64, height: F64) -> Sketch {
  banks = BankSlopes {
    cut: F64(bank_slope(plan.design.cut_angle)) / 1000.0,
    fill: F64(bank_slope(plan.design.fill_angle)) / 1000.0,
  }

  surveyed = surveyed_slices(plan)
  slices = filled_in(plan, surveyed, banks)
  camera = camera_for(plan, surveyed, width, height)
  var faces = List<Face>()
  for later in 1..slices.size {
    faces.append(camera.faces_between(slices[later - 1], slices[later]))
  }

  faces.append(camera.sides_of(slices, height))
  markers = surveyed.map(slice => Marker {
    centre: camera.place(slice, point(0.0, 0.0)),
    line: camera.line_of(slice),
  })

  Sketch { faces, trees: camera.trees_on(slices), markers }
}

// Seen from its left, the road runs from right to left, and the picture is `is_mirrored`.
data Camera { along: Scale, up: Scale, width: F64, is_mirrored: Bool }

fn camera_for(plan: Plan, surveyed: [Slice], width: F64, height: F64) -> Camera {
  rim = surveyed[0].far.edge + verge
  (low, high) = range_of(surveyed.flat_map(slice => [
    slice.road,
    slice.road + slice.far.ground(rim).y + rim * recession,
    slice.road + slice.near.ground(rim).y - rim * recession,
  ]))

  up = Scale { low, high: max(high, low + 20.0), start: height - base_height, end: sky_height }
  inset = 14.0 + rim * shear * up.pixels_per_unit()
  along = Scale { low: 0.0, high: 1.0, start: inset, end: width - inset }
  Camera { along, up, width, is_mirrored: uphill_hand(plan) == :right }
}

// `spot.x` is the distance behind the centre line, and `spot.y` the height above the road.
fn Camera.place(self, slice: Slice, spot: Point) -> Point {
  x = @along.at(slice.share) + spot.x * shear * @up.pixels_per_unit()
  y = @up.at(slice.road + spot.y + spot.x * recession)
  point(if @is_mirrored { @width - x } else { x }, y)
}

// Returns the eight corners of a slice's surface, from the back of the picture to its front.
fn Camera.line_of(self, slice: Slice) -> List<Point> {
  far = surface_of(slice.far).reversed()
  near = surface_of(slice.near).map(spot => point(-spot.x, spot.y))
  (far + near).map(spot => @place(slice, spot))
}

fn Camera.faces_between(self, from: Slice, to: Slice) -> List<Face> {
  (start, end) = (@line_of(from), @line_of(to))
  (far_bank, near_bank) = (bank_surface(from.far, to.far), bank_surface(from.near, to.near))
  surfaces = [Surface.grass, far_bank, :rock, :road, :rock, near_bank, :grass]
  (far, near) = (hill_shade(from, to, from.far, to.far), hill_shade(from, to, from.near, to.near))
  shades = [far, far / 2.0, far / 2.0, 0.0, near / 2.0, near / 2.0, near]
  faces = List.filled_by(surfaces.size, strip => Face {
    surface: surfaces[strip],
    corners: [start[strip], end[strip], end[strip + 1], start[strip + 1]],
    shade: shades[strip],
  })

  // A strip with no width at either end would still show as a line.
  faces.filter(face => face.corners[0] != face.corners[3] or face.corners[1] != face.corners[2])
}

fn bank_surface(from: Half, to: Half) -> Surface {
  if from.has_wall and to.has_wall { return :wall }
  if from.ground(from.edge).y + to.ground(to.edge).y > 0.0 { :soil } else { :fill }
}

// The light comes from the start of the road, so ground that falls away from there is darker.
fn hill_shade(from: Slice, to: Slice, before: Half, after: Half) -> F64 {
  fall = (before.ground(verge / 2.0).y - after.ground(verge / 2.0).y) / (to.share - from.share)
  (9.0 + fall * 0.45).clamp(0.0, 20.0)
}

// Returns the front and the end of the block of ground.
fn Camera.sides_of(self, slices: [Slice], height: F64) -> List<Face> {
  floor = height - label_height
  front = slices.map(slice => @line_of(slice)[front_corner])
  end = @line_of(slices[slices.size - 1])
  back_floor = floor - 2.0 * (slices[0].far.edge + verge) * recession * @up.pixels_per_unit()
  [
    Face {
      surface: :earth,
      corners: end
        + [point(end[front_corner].x, floor), point(end[0].x, max(back_floor, end[0].y))],
      shade: 16.0,
    },
    Face {
      surface: :earth,
      corners: front + [point(end[front_corner].x, floor), point(front[0].x, floor)],
    },
  ]
}

// The seed is fixed, so each tree stays in its place until a bank reaches it.
fn Camera.trees_on(self, slices: [Slice]) -> List<Tree> {
  var chance = random.new(7), trees = List<Tree>()
  for _ in 0..(@width / 7.0).to_int_clamped(0, 200) {
    (share, across, size) =
      (blend(0.02, 0.98, chance.float()), blend(-1.0, 1.0, chance.float()), chance.float())
    slice = slices[slices.partition_point(it => it.share < share)]
    half = if across > 0.0 { slice.far } else { slice.near }
    beyond_edge = across.abs() * (verge - 0.5)

    // Those in front stand well back, so that they don't hide the road.
    if beyond_edge < half.reach + if across > 0.0 { 2.0 } else { 6.0 } { continue }
    ground = half.ground(half.edge + beyond_edge)
    foot = @place(slice, point(ground.x * across.sign(), ground.y))
    trees.push(Tree { foot, height: blend(2.6, 4.2, size) * @up.pixels_per_unit().clamp(4.0, 8.0) })
  }

  trees.sorted_by(tree => tree.foot.y.to_int_clamped())
}
