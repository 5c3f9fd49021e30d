// The area that lies between the ground and one half of the road: its bed, and the bank at its
// edge.
//
// Everything here is written for a cut, where the ground is above the road. A fill is the same
// shape upside down, so its caller turns the signs over. Lengths are in millimetres and slopes in
// parts per thousand, which keeps the arithmetic exact.
must only panic explicitly

import ./textbook

pub const max_depth = 8_000_000

// How far the ground is above the road. It's negative where the ground is below.
pub type Depth = Int where -max_depth <= it <= max_depth

// How much of the ground counts, measured down from its surface.
pub type Thickness = Int where 0 <= it <= whole_ground
pub const whole_ground = 2 * max_depth

// In thousandths of a square metre.
pub type Area = Int where 0 <= it <= 33_000_000_000_000

// `rise` is the height that the ground gains between the centre line and the road's edge.
// `closing` is how much steeper the bank is than the ground that it has to catch up with.
pub data Shape {
  width: Int where 1 <= it <= 10_000,
  rise: Int where -20_000 <= it <= 20_000,
  closing: Int where -20_000 <= it <= 20_000,
}

// The part of the top `thickness` of the ground that stands above the road's bed.
pub fn Shape.bed_area(self, centre: Depth, thickness: Thickness) -> Area {
  if @rise == 0 { return rounded(@width * centre.clamp(0, thickness), 1000) }
  rounded(@width * @slice(centre, thickness), 2000 * @rise.abs())
}

// The part of the top `thickness` of the ground that stands above the bank. A bank that's no
// steeper than the ground would enclose an endless area, so it's given none.
pub fn Shape.bank_area(self, centre: Depth, thickness: Thickness) -> Area {
  if @closing <= 0 { return 0 }
  rounded(wedge(centre + @rise, thickness), 2 * @closing)
}

// Over a sloping bed, the ground is a wedge with its thin end cut off.
fn Shape.slice(self, centre: Depth, thickness: Thickness) -> Int {
  claim 0 <= result <= 2 * thickness * @rise.abs()

  (low, high) = (centre + min(@rise, 0), centre + max(@rise, 0))
  wedge(high, thickness) - wedge(low, thickness)
}

type WedgeDepth = Int where -max_depth - 20_000 <= it <= max_depth + 20_000

// Twice the area of the top `thickness` of a 45° wedge of ground that's `depth` deep at its thick
// end. Any other wedge is this one stretched sideways.
fn wedge(depth: WedgeDepth, thickness: Thickness) -> Size {
  within = depth.clamp(0, thickness)
  within * (2 * depth - within)
}

fn rounded(amount: Size, divisor: Size) -> Int {
  require divisor > 0

  (amount + divisor / 2) / divisor
}

// With all of the ground counted, the wedges come to the textbook's trapeziums and triangles.
pub proof fn matches_textbook(shape: Shape, centre: Depth) {
  spec edge = centre + shape.rise
  claim shape.bed_area(centre, whole_ground) == textbook.bed_area(centre, edge, shape.width)
  claim shape.bank_area(centre, whole_ground)
    == if edge > 0 and shape.closing > 0 { textbook.bank_area(edge, shape.closing) } else { 0 }

  (low, high) = (min(centre, edge), max(centre, edge))
  if low < 0 < high {
    prove shape.slice(centre, whole_ground) == high * high
  } else if 0 <= low < high {
    prove shape.slice(centre, whole_ground) == (low + high) * (high - low)
    factor_cancels(shape.width * (low + high), high - low)
  }
}

proof fn factor_cancels(amount: Int, factor: Int) {
  require amount >= 0 and factor > 0
  claim (amount * factor + 1000 * factor) / (2000 * factor) == (amount + 1000) / 2000
}

// A deeper cut never yields less. The search for the balance depends on this.
pub proof fn deeper_is_larger(shape: Shape, shallow: Depth, deep: Depth, thickness: Thickness) {
  require shallow <= deep
  claim shape.bed_area(shallow, thickness) <= shape.bed_area(deep, thickness)
  claim shape.bank_area(shallow, thickness) <= shape.bank_area(deep, thickness)

  wedge_grows_faster(
    shallow + min(shape.rise, 0),
    deep + min(shape.rise, 0),
    shape.rise.abs(),
    thickness,
  )
  wedge_grows(shallow + shape.rise, deep + shape.rise, thickness)
}

// The top of the ground and what's below it make up the whole, to within their rounding.
pub proof fn layers_add_up(shape: Shape, centre: Depth, top: Thickness, below: Depth) {
  require below == centre - top

  spec bed = shape.bed_area(centre, top) + shape.bed_area(below, whole_ground)
  spec bank = shape.bank_area(centre, top) + shape.bank_area(below, whole_ground)
  claim -1 <= bed - shape.bed_area(centre, whole_ground) <= 1
  claim -1 <= bank - shape.bank_area(centre, whole_ground) <= 1

  wedges_add_up(centre, top)
  if shape.rise != 0 {
    (upper, lower) = (shape.slice(centre, top), shape.slice(below, whole_ground))
    prove upper + lower == shape.slice(centre, whole_ground)
    rounding_adds_up(shape.width * upper, shape.width * lower, 2000 * shape.rise.abs())
  }

  if shape.closing > 0 {
    rounding_adds_up(
      wedge(centre + shape.rise, top),
      wedge(below + shape.rise, whole_ground),
      2 * shape.closing,
    )
  }
}

// A layer holds no more than its thickness times its width, where the bank lands within `run`.
pub proof fn fits_its_width(shape: Shape, centre: Depth, thickness: Thickness, run: Int) {
  spec edge = centre + shape.rise

  require run >= 0 and (edge <= 0 or shape.closing <= 0 or edge * 1000 <= run * shape.closing)

  claim shape.bed_area(centre, thickness) * 1000 <= thickness * shape.width + 500
  claim shape.bank_area(centre, thickness) * 1000 <= thickness * run + 500

  // Before rounding, each part is at most a parallelogram of that thickness.
  if shape.rise != 0 {
    rounds_within(
      shape.width * shape.slice(centre, thickness),
      2000 * shape.rise.abs(),
      thickness * shape.width,
    )
  }

  if edge > 0 and shape.closing > 0 {
    rounds_within(wedge(edge, thickness), 2 * shape.closing, thickness * run)
  }
}

proof fn wedge_grows(low: WedgeDepth, high: WedgeDepth, thickness: Thickness) {
  require low <= high
  claim 0 <= wedge(high, thickness) - wedge(low, thickness) <= 2 * thickness * (high - low)
}

proof fn wedge_grows_faster(low: WedgeDepth, high: WedgeDepth, step: Size, thickness: Thickness) {
  require low <= high and high + step <= max_depth + 20_000
  claim wedge(low + step, thickness) - wedge(low, thickness)
    <= wedge(high + step, thickness) - wedge(high, thickness)
  decreases step

  if step > 0 { wedge_grows_faster(low, high, step - 1, thickness) }
}

proof fn wedges_add_up(depth: WedgeDepth, top: Thickness) {
  require depth - top >= -max_depth - 20_000
  claim wedge(depth, top) + wedge(depth - top, whole_ground) == wedge(depth, whole_ground)
}

proof fn rounding_adds_up(a: Size, b: Size, divisor: Size) {
  require divisor > 0 and a + b <= Size.largest()
  claim -1 <= rounded(a, divisor) + rounded(b, divisor) - rounded(a + b, divisor) <= 1
}

proof fn rounds_within(amount: Size, divisor: Size, thousandths: Int) {
  require divisor > 0 and amount * 1000 <= thousandths * divisor
  claim rounded(amount, divisor) * 1000 <= thousandths + 500
}
