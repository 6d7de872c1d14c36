// The geometry of a roller against an edge. The roller moves along a ray from the shaft's center.
import vectors { Vec2, vec2 }
import ./units { full_turn, whole_below }

// A place on the cam: degrees from its mark, and millimeters from its center.
pub data Spot { angle: F64, distance: F64 }

// 360° gives the very same position as 0°, with no rounding between them.
pub fn Spot.position(self) -> Vec2<F64> {
  direction(@angle.floor_mod(F64(full_turn))).scale(@distance)
}

fn direction(angle: F64) -> Vec2<F64> { vec2(angle.to_radians().cos(), angle.to_radians().sin()) }

// The roller is placed this many times in each degree.
pub const steps_per_degree = 4
pub const steps_per_turn = steps_per_degree * full_turn

pub fn angle_of_step(step: Int) -> F64 { F64(step) / F64(steps_per_degree) }

pub fn step_before(angle: F64) -> Int { whole_below(angle * F64(steps_per_degree)) }

const rays: List<Vec2<F64>> = List.filled_by(steps_per_turn, step => direction(angle_of_step(step)))

// Returns the path of the roller's center as it rides once round a closed edge, with a spot for
// each step and one more to close it. The roller rests on whatever it meets first, which on a slope
// isn't the point straight below it.
pub fn ride(edge: [Spot], roller_radius: F64) -> List<Spot> {
  var farthest = [0.0; steps_per_turn]
  sweep(edge, roller_radius, 1, (step, distance) => farthest[step] = max(farthest[step], distance))
  List.filled_by(steps_per_turn + 1, step => {
    Spot { angle: angle_of_step(step), distance: farthest[step % steps_per_turn] }
  })
}

// Returns the radius that's left at each degree, once a cutter the size of the roller has followed
// these paths. It's infinite where the cutter doesn't pass.
pub fn cut(paths: [List<Spot>], roller_radius: F64) -> [F64; full_turn] {
  var nearest = [F64.infinity(); full_turn]
  for path in paths {
    sweep(path, roller_radius, steps_per_degree, (step, distance) => {
      edit radius = nearest[step / steps_per_degree]
      radius = min(radius, distance)
    })
  }

  nearest
}

// Calls `visit` wherever a ray is exactly one roller's radius from a side of the line. There's a
// ray at every `stride` steps. The line's angles have to increase.
fn sweep(line: [Spot], roller_radius: F64, stride: Int, visit: fn(Int, F64)) {
  for index in 1..line.size {
    (from, to) = (line[index - 1], line[index])
    (start, end) = (from.position(), to.position())
    side = end - start
    sideways = vec2(-side.y, side.x).normalize_or_zero().scale(roller_radius)

    // Only the rays within this many degrees of the side can come close enough to it.
    nearest = min(from.distance, to.distance) * ((to.angle - from.angle) / 2.0).to_radians().cos()
    reach = min(roller_radius / nearest, 1.0).asin().to_degrees()
    first = step_before(from.angle - reach).floor_div(stride) + 1
    for ray in first..=step_before(to.angle + reach).floor_div(stride) {
      step = (ray * stride).floor_mod(steps_per_turn)
      for corner in [start, end] {
        cross_circle(rays[step], corner, roller_radius, distance => visit(step, distance))
      }

      for offset in [sideways, -sideways] {
        if cross_side(rays[step], start + offset, side) is some(distance) { visit(step, distance) }
      }
    }
  }
}

fn cross_circle(ray: Vec2<F64>, center: Vec2<F64>, radius: F64, visit: fn(F64)) {
  aside = ray.cross(center)
  if aside.abs() > radius { return }

  half_chord = (radius * radius - aside * aside).sqrt()
  visit(ray.dot(center) - half_chord)
  visit(ray.dot(center) + half_chord)
}

fn cross_side(ray: Vec2<F64>, start: Vec2<F64>, side: Vec2<F64>) -> F64? {
  if ray.cross(side) == 0.0 { return none }

  along = -ray.cross(start) / ray.cross(side)
  if 0.0 <= along <= 1.0 { ray.dot(start + side.scale(along)) } else { none }
}

// An edge or a path, ready to have many distances measured from it.
pub type Line { positions: List<Vec2<F64>> }

pub fn Line.through(spots: [Spot]) -> Line {
  Line { positions: spots.map(spot => spot.position()) }
}

pub fn Line.distance_to(self, spot: Spot) -> F64 {
  target = spot.position()
  var least_squared = F64.infinity()
  for index in 1..@positions.size {
    (side, to_target) = (@positions[index] - @positions[index - 1], target - @positions[index - 1])
    along = (to_target.dot(side) / side.length_squared()).clamp(0.0, 1.0)
    least_squared = min(least_squared, (to_target - side.scale(along)).length_squared())
  }

  least_squared.sqrt()
}
