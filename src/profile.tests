import math { pi }
import ./cam { Point }
import ./helpers { cam_with }
import ./units { Degree, Diameter, Lift, Radius }

// A disk of radius 25 whose center is 5 mm off the shaft's, measured at every degree.
fn eccentric() -> Cam {
  cam_with(List.filled_by(full_turn, at => {
    angle = F64(at) * pi / 180.0
    radius = to_mm(5.0 * angle.cos() + (625.0 - 25.0 * angle.sin().powi(2)).sqrt())
    (wrap(at), Point.measured(Radius.of(radius) else panic("it's from 20 to 30")))
  }))
}

test "an eccentric disk gives the textbook motion, which depends on the roller" {
  var cam = eccentric()
  cam.apply(:resize(20, each(Diameter(0.5), Diameter(8), Diameter(60))))
  profile = Profile.of(cam)
  apart = 25.0 + cam.roller_radius()
  for at in 0..full_turn {
    angle = F64(at) * pi / 180.0
    expected = 5.0 * angle.cos() + (apart * apart - 25.0 * angle.sin().powi(2)).sqrt() - apart + 5.0
    expect F64(profile.lift(at)).is_near(expected, 0.003)
  }
}

test "the roller meets a tooth before the tooth is under it" {
  profile = Profile.of(cam_with([(89, :edge(20)), (90, :edge(23)), (91, :edge(20))]))
  expect profile.lift(90) == 3 and profile.lift(85) > 2 and profile.lift(75) == 0
}

// Returns how far the roller's center is from the nearest part of the edge. This is the slow and
// obvious way, and shares no geometry with the program.
fn distance_to_edge(profile: Profile, at: Int, center: F64) -> F64 {
  var nearest = F64.infinity()
  for corner in 0..full_turn {
    (ax, ay) = from_roller(profile, corner, at, center)
    (bx, by) = from_roller(profile, corner + 1, at, center)
    (dx, dy) = (bx - ax, by - ay)
    along = (-(ax * dx + ay * dy) / (dx * dx + dy * dy)).clamp(0.0, 1.0)
    nearest = min(nearest, (ax + along * dx).hypot(ay + along * dy))
  }

  nearest
}

fn from_roller(profile: Profile, corner: Int, at: Int, center: F64) -> (F64, F64) {
  (radius, angle) = (F64(profile.outline.radius(corner)), F64(corner - at) * pi / 180.0)
  (radius * angle.cos() - center, radius * angle.sin())
}

test "the roller touches the outline, and never sinks into it" (
  points: List<(Degree, Point)>,
  diameter: Diameter,
  first: Degree,
) {
  var cam = cam_with(points)
  cam.apply(:resize(20, diameter))
  profile = Profile.of(cam)
  for at in first..first + full_turn by 15 {
    center = F64(cam.base + profile.lift(at)) + F64(diameter) / 2.0
    expect center > F64(profile.outline.radius(at))
    expect distance_to_edge(profile, at, center).is_near(F64(diameter) / 2.0, 0.001)
  }
}

test "a drawn motion is the motion that its cam gives" {
  profile = Profile.of(cam_with([(0, :lift(0)), (60, :lift(6)), (120, :lift(6)), (180, :lift(0))]))
  for at in 0..=60 {
    t = F64(at) / 60.0
    expect F64(profile.lift(at)).is_near(6.0 * t * t / (t * t + (1.0 - t) * (1.0 - t)), 0.005)
  }

  // In a dwell the edge is just the lift above the base circle, but on a slope the roller touches
  // it off to one side, so it has to be lower.
  expect profile.lift(90) == 6 and profile.outline.radius(90) == 26
  expect profile.lift(270) == 0 and profile.outline.radius(270) == 20
  expect profile.outline.radius(30) < 22.7
}

test "drawing a cam's own motion gives that cam back" {
  original = Profile.of(eccentric())
  redrawn = Profile.of(cam_with(List.filled_by(72, index => {
    (wrap(index * 5), Point.lift(Lift.of(original.lift(index * 5)) else panic("it's up to 10")))
  })))

  for at in 0..full_turn {
    expect (redrawn.outline.radius(at) - original.outline.radius(at)).abs() <= 0.005
  }
}

test "motion that's drawn across a break carries on from the surviving edge" {
  whole = Profile.of(eccentric())
  var points: List<(Degree, Point)> = [(0, :lift(10))]
  for at in 70..=290 by 5 { points.push((at, whole.cam.points[at])) }
  mended = Profile.of(cam_with(points))

  // The lever's speed doesn't jump at either join.
  for at in 0..full_turn {
    expect (mended.lift(at + 1) - mended.lift(at) * 2 + mended.lift(at - 1)).abs() <= 0.01
    expect (mended.outline.radius(at) - whole.outline.radius(at)).abs() <= 0.05
  }
}

test "adjusting the motion doesn't bend the surviving edge" (lift: Lift) {
  edge: List<(Degree, Point)> = [(0, :measured(20)), (30, :measured(21)), (60, :measured(25))]
  before = Profile.of(cam_with(edge + [(100, :lift(6)), (300, :lift(0))]))
  after =
    Profile.of(cam_with(edge + [(100, :lift(6)), (300, :lift(0)), (each(100, 300), :lift(lift))]))
  expect after.outline.radii[0..=60] == before.outline.radii[0..=60]
}
