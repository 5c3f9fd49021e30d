// The area that lies between the ground and one half of the road: its bed, and the bank at its
// edge.
//
// Everything here is written for a cut, where the ground is above the road. A fill is the same
// shape upside down, so its caller turns the signs over. Lengths are in millimetres and slopes in
// parts per thousand, which keeps the arithmetic exact.
must only panic explicitly

pub const max_depth = 8_000_000

// How far the ground is above the road. It's negative where the ground is below.
pub type Depth = Int where -max_depth <= it <= max_depth

// How much of the ground counts, measured down from its surface.
pub type Thickness = Int where 0 <= it <= whole_ground
pub const whole_ground = 2 * max_depth

// In thousandths of a square metre.
pub type Area = Int

// `rise` is the height that the ground gains between the centre line and the road's edge.
// `closing` is how much steeper the bank is than the ground that it has to catch up with.
pub data Shape {
  width: Int where 1 <= it <= 10_000,
  rise: Int where -20_000 <= it <= 20_000,
  closing: Int where -20_000 <= it <= 20_000,
}

// The part of the top `thickness` of the ground that stands above the road's bed.
pub fn Shape.bed_area(self, centre: Depth, thickness: Thickness) -> Area {
  claim 0 <= result <= rounded(@width * thickness, 1000)

  if @rise == 0 { return rounded(@width * centre.clamp(0, thickness), 1000) }
  low = centre + min(@rise, 0)
  high = centre + max(@rise, 0)
  proof wedge_grows(low, high, thickness)
  rounded(@width * (wedge(high, thickness) - wedge(low, thickness)), 2000 * @rise.abs())
}

// The part of the top `thickness` of the ground that stands above the bank. A bank that's no
// steeper than the ground would enclose an endless area, so it's given none.
pub fn Shape.bank_area(self, centre: Depth, thickness: Thickness) -> Area {
  claim 0 <= result <= 33_000_000_000_000
  claim if @closing <= 0 { result == 0 }

  if @closing <= 0 { return 0 }
  rounded(wedge(centre + @rise, thickness), 2 * @closing)
}

// A deeper cut never yields less. The search for the balance depends on this.
pub proof fn deeper_is_larger(shape: Shape, shallow: Depth, deep: Depth, thickness: Thickness) {
  require shallow <= deep
  claim shape.bed_area(shallow, thickness) <= shape.bed_area(deep, thickness)
  claim shape.bank_area(shallow, thickness) <= shape.bank_area(deep, thickness)

  (below, above) = (min(shape.rise, 0), max(shape.rise, 0))
  wedge_grows_faster(shallow + below, deep + below, above - below, thickness)
}

// Twice the area of the top `thickness` of a 45° wedge of ground that's `depth` deep at its thick
// end. Any other wedge is this one stretched sideways.
fn wedge(depth: WedgeDepth, thickness: Thickness) -> Int {
  within = depth.clamp(0, thickness)
  within * (2 * depth - within)
}

type WedgeDepth = Int where -max_depth - 20_000 <= it <= max_depth + 20_000

proof fn wedge_grows(low: WedgeDepth, high: WedgeDepth, thickness: Thickness) {
  require low <= high
  claim 0 <= wedge(high, thickness) - wedge(low, thickness) <= 2 * thickness * (high - low)
}

proof fn wedge_grows_faster(low: WedgeDepth, high: WedgeDepth, step: Size, thickness: Thickness) {
  require low <= high and high + step <= max_depth + 20_000
  claim wedge(low + step, thickness) - wedge(low, thickness)
    <= wedge(high + step, thickness) - wedge(high, thickness)
  decreases step

  if step > 0 { wedge_grows_faster(low, high, step - 1, thickness) }
}

fn rounded(amount: Size, divisor: Size) -> Int {
  require divisor > 0

  (amount + divisor / 2) / divisor
}
