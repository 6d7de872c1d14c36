// The geometry of a roller against an edge, whichever kind of lever carries it.
import vectors { Vec2, vec2 }
import ./units { Degree, full_turn, whole_below, wrap }

// A place on the cam: degrees from its mark, and millimeters from its center.
pub data Spot { angle: F64, distance: F64 }

// 360° gives the very same position as 0°, with no rounding between them.
pub fn Spot.position(self) -> Vec2<F64> {
  direction(@angle.floor_mod(F64(full_turn))).scale(@distance)
}

fn direction(angle: F64) -> Vec2<F64> { vec2(angle.to_radians().cos(), angle.to_radians().sin()) }

// A drawn path has this many spots in each degree.
const steps_per_degree = 4

pub fn angle_of_step(step: Int) -> F64 { F64(step) / F64(steps_per_degree) }

pub fn step_before(angle: F64) -> Int { whole_below(angle * F64(steps_per_degree)) }

// The direction of each whole degree from the shaft's center.
pub const rays: List<Vec2<F64>> = List.filled_by(full_turn, at => direction(F64(at)))

// Returns the radius that's left at each degree, once a cutter the size of the roller has followed
// these paths. It's infinite where the cutter doesn't pass.
pub fn cut(paths: [List<Spot>], roller_radius: F64) -> [F64; full_turn] {
  var nearest = [F64.infinity(); full_turn]
  for path in paths {
    sweep(path, roller_radius, (at, distance) => nearest[at] = min(nearest[at], distance))
  }

  nearest
}

// Calls `visit` wherever a whole degree's ray is exactly one roller's radius from a side of the
// line.
pub fn sweep(line: [Spot], roller_radius: F64, visit: fn(Degree, F64)) {
  for index in 1..line.size {
    (from, to) = (line[index - 1], line[index])
    (start, end) = (from.position(), to.position())
    side = end - start
    sideways = vec2(-side.y, side.x).normalize_or_zero().scale(roller_radius)

    // Only the rays within this many degrees of the side can come close enough to it.
    nearest = min(from.distance, to.distance) * ((to.angle - from.angle) / 2.0).to_radians().cos()
    spread = min(roller_radius / nearest, 1.0).asin().to_degrees()
    (first, last) = (min(from.angle, to.angle), max(from.angle, to.angle))
    for angle in whole_below(first - spread) + 1..=whole_below(last + spread) {
      at = wrap(angle)
      for corner in [start, end] {
        cross_circle(rays[at], corner, roller_radius, distance => visit(at, distance))
      }

      for offset in [sideways, -sideways] {
        if cross_side(rays[at], start + offset, side) is some(distance) { visit(at, distance) }
      }
    }
  }
}

fn cross_circle(ray: Vec2<F64>, center: Vec2<F64>, radius: F64, visit: fn(F64)) {
  aside = ray.cross(center)
  if aside.abs() > radius { return }

  half_chord = (radius * radius - aside * aside).sqrt()
  visit(ray.dot(center) - half_chord)
  visit(ray.dot(center) + half_chord)
}

fn cross_side(ray: Vec2<F64>, start: Vec2<F64>, side: Vec2<F64>) -> F64? {
  if ray.cross(side) == 0.0 { return none }

  along = -ray.cross(start) / ray.cross(side)
  if 0.0 <= along <= 1.0 { ray.dot(start + side.scale(along)) } else { none }
}

// What a roller does as it rides once round an outline.
pub data Ride {
  // How far its center is from the shaft's, at each degree of the chart.
  distances: [F64; full_turn] = [0.0; full_turn],
  // Whether it ever rests close enough to each of the outline's corners.
  is_reached: [Bool; full_turn] = [false; full_turn],
}

// A whole outline, from 0° to 360°, ready to have many distances measured from it.
pub type Line { pub readonly spots: List<Spot>, positions: List<Vec2<F64>> }

pub fn Line.through(take spots: List<Spot>) -> Line {
  positions = spots.map(spot => spot.position())
  Line { spots, positions }
}

// The degree may be in any turn.
pub fn Line.corner(self, at: Int) -> Vec2<F64> { @positions[wrap(at)] }

pub fn Line.distance_to(self, spot: Spot) -> F64 {
  target = spot.position()
  var least_squared = F64.infinity()
  for index in 1..@positions.size {
    (side, to_target) = (@positions[index] - @positions[index - 1], target - @positions[index - 1])
    along = (to_target.dot(side) / side.length_squared()).clamp(0.0, 1.0)
    least_squared = min(least_squared, (to_target - side.scale(along)).length_squared())
  }

  least_squared.sqrt()
}

// Takes the roller's center round a circle of radius `orbit` about the origin. Calls `visit` with
// each center at which the roller just touches a side, or the corner at its end.
pub fn touch_from_orbit(
  start: Vec2<F64>,
  end: Vec2<F64>,
  orbit: F64,
  roller_radius: F64,
  visit: fn(Vec2<F64>),
) {
  (distance, length) = (end.length(), (end - start).length())

  // Two circles cross on a chord that's square to the line between their centers.
  if (orbit - roller_radius).abs() <= distance <= orbit + roller_radius {
    toward = end.scale(1.0 / distance)
    middle =
      toward.scale((orbit.powi(2) - roller_radius.powi(2) + distance.powi(2)) / (2.0 * distance))
    chord = toward.perpendicular()
    cross_circle(chord, -middle, orbit, aside => visit(middle + chord.scale(aside)))
  }

  along = (end - start).scale(1.0 / length)
  sideways = along.perpendicular().scale(roller_radius)
  for from in [start + sideways, start - sideways] {
    cross_circle(along, -from, orbit, done => {
      if 0.0 <= done <= length { visit(from + along.scale(done)) }
    })
  }
}
