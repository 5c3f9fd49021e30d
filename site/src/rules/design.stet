// What the technician chooses about the road, and knows about the soil and the truck.
import json { Json }
import ./survey { Grade, Tenths }

pub type Width = Tenths where 1 <= it <= 20
pub type GradeLimit = Tenths where 0 <= it <= 25
pub type BankAngle = Tenths where 10 <= it <= 85
pub type BankLimit = Tenths where 1 <= it <= 100
pub type Shrink = Int where 0 <= it <= 50
pub type Swell = Int where 0 <= it <= 100
pub type Capacity = Tenths where 0.5 <= it <= 50

// Angles are in degrees from the horizontal. `shrink` and `swell` are percentages of the soil's
// volume in the ground: what it loses when it's compacted, and what it gains when it's dug loose.
// Without a `rock_swell`, rock swells as the soil does. `grade` holds until the first break.
// `longest_bank` is the most metres that a bank at a station may run out from the road's edge.
pub data Design {
  width: Width = 4.5,
  grade: Grade = 0,
  steepest_climb: GradeLimit? = none,
  steepest_descent: GradeLimit? = none,
  cut_angle: BankAngle = 53,
  fill_angle: BankAngle = 34,
  longest_bank: BankLimit? = none,
  shrink: Shrink = 15,
  swell: Swell = 25,
  rock_swell: Swell? = none,
  truck: Capacity = 8,
}

pub Design is Json

pub fn Design.climb_limit(self) -> GradeLimit { @steepest_climb else 25 }

pub fn Design.descent_limit(self) -> GradeLimit { @steepest_descent else 25 }

// A bank's rise in a thousand of run.
pub type BankSlope = Int where 176 <= it <= 11_430

// Rounding makes 45° exactly 100%, so that a bank that's parallel to the ground is seen to be.
pub fn bank_slope(angle: BankAngle) -> BankSlope {
  (F64(angle).to_radians().tan() * 1000.0).round().to_int_clamped(176, 11_430)
}
