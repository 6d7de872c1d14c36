// A smooth curve through given points that never overshoots them, so that two points of the same
// height have a true dwell between them. It's Fritsch and Butland's monotone cubic.

// The angle is in degrees, the height in millimeters, and the slope in millimeters per degree.
pub data Knot { angle: F64, height: F64, slope: F64 = 0.0 }

pub fn secant(from: Knot, to: Knot) -> F64 { (to.height - from.height) / (to.angle - from.angle) }

// Returns the slope that takes the curve through `here` with no overshoot on either side.
pub fn slope_through(before: Knot, here: Knot, after: Knot) -> F64 {
  (entering, leaving) = (secant(before, here), secant(here, after))
  if entering * leaving <= 0.0 { return 0.0 }

  (behind, ahead) = (here.angle - before.angle, after.angle - here.angle)
  3.0 * (behind + ahead) / ((2.0 * ahead + behind) / entering + (ahead + 2.0 * behind) / leaving)
}

pub fn height_between(from: Knot, to: Knot, angle: F64) -> F64 {
  span = to.angle - from.angle
  t = (angle - from.angle) / span
  eased = (to.height - from.height) * t * t * (3.0 - 2.0 * t)
  from.height + eased + span * t * (1.0 - t) * (from.slope * (1.0 - t) - to.slope * t)
}
