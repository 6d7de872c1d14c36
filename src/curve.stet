// A smooth curve through given points that never overshoots them, so that two points of the same
// height have a true dwell between them. It's Gregory and Delbourgo's rational quadratic, with
// Fritsch and Butland's slopes.

// The angle is in degrees, the height in millimeters, and the slope in millimeters per degree.
pub data Knot { angle: F64, height: F64, slope: F64 = 0.0 }

pub fn secant(from: Knot, to: Knot) -> F64 { (to.height - from.height) / (to.angle - from.angle) }

// Returns the slope that takes the curve through `here` with no overshoot on either side.
pub fn slope_through(before: Knot, here: Knot, after: Knot) -> F64 {
  (entering, leaving) = (secant(before, here), secant(here, after))
  if entering * leaving <= 0.0 { return 0.0 }

  (behind, ahead) = (here.angle - before.angle, after.angle - here.angle)
  3.0 * (behind + ahead) / ((2.0 * ahead + behind) / entering + (ahead + 2.0 * behind) / leaving)
}

// Neither knot may slope away from the other.
pub fn height_between(from: Knot, to: Knot, angle: F64) -> F64 {
  mean = secant(from, to)
  if mean == 0.0 { return from.height }

  t = (angle - from.angle) / (to.angle - from.angle)
  done = mean * t * t + from.slope * t * (1.0 - t)
  left = mean * (1.0 - t) * (1.0 - t) + to.slope * t * (1.0 - t)
  from.height + (to.height - from.height) * done / (done + left)
}
