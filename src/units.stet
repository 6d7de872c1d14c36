// Lengths and angles. Lengths are exact decimals, so a measurement stays as it was typed.

pub type Mm = Decimal(3)

// An outline has a corner at each whole degree. Above 500 mm, its straight sides would be more than
// 0.02 mm inside a true circle.
pub type Radius = Mm where 1 <= it <= 500

pub type Diameter = Mm where 0.1 <= it <= 500

// How far the lever is above its rest. It's negative where the edge dips inside the base circle.
pub type Lift = Mm where -500 <= it <= 500

pub const full_turn = 360

pub type Degree = Int where 0 <= it < full_turn

// Returns the place on the cam that an angle names, however many turns it's ahead or behind.
pub fn wrap(angle: Int) -> Degree {
  claim (angle - result) % 360 == 0

  angle.floor_mod(full_turn)
}

expect wrap(360) == 0 and wrap(-1) == 359 and wrap(725) == 5

pub fn to_mm(length: F64) -> Mm {
  Mm.from_float(length, :half_even) else panic("a length that's worked out from a cam is finite")
}

pub fn brief(length: Mm) -> Text { length.text().without_trailing_zeros() }

pub fn whole_below(angle: F64) -> Int {
  angle.floor().to_int() else panic("an angle is within a few turns")
}
