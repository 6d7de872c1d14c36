import math { pi }
import ./cam { Point }
import ./helpers { cam_with }
import ./units { Degree, Diameter, Radius }

// A disk of radius 25 whose center is 5 mm off the shaft's, measured at every degree.
fn eccentric() -> Cam {
  cam_with(List.filled_by(full_turn, at => {
    angle = F64(at) * pi / 180.0
    radius = to_mm(5.0 * angle.cos() + (625.0 - 25.0 * angle.sin().powi(2)).sqrt())
    (wrap(at), Point.measured(Radius.of(radius) else panic("it's from 20 to 30")))
  }))
}

test "an eccentric disk gives the textbook motion, which depends on the roller" {
  var cam = eccentric()
  cam.apply(:resize(20, each(Diameter(0.5), Diameter(8), Diameter(60))))
  profile = Profile.of(cam)
  apart = 25.0 + cam.roller_radius()
  for at in 0..full_turn {
    angle = F64(at) * pi / 180.0
    expected = 5.0 * angle.cos() + (apart * apart - 25.0 * angle.sin().powi(2)).sqrt() - apart + 5.0
    expect F64(profile.lift(at)).is_near(expected, 0.003)
  }
}

test "the roller meets a tooth before the tooth is under it" {
  profile = Profile.of(cam_with([(89, :edge(20)), (90, :edge(23)), (91, :edge(20))]))
  expect profile.lift(90) == 3 and profile.lift(85) > 2 and profile.lift(75) == 0
}

// Returns how far the roller's center is from the nearest part of the edge. This is the slow and
// obvious way, and shares no geometry with the program.
fn distance_to_edge(profile: Profile, at: Int, center: F64) -> F64 {
  var nearest = F64.infinity()
  for corner in 0..full_turn {
    (ax, ay) = from_roller(profile, corner, at, center)
    (bx, by) = from_roller(profile, corner + 1, at, center)
    (dx, dy) = (bx - ax, by - ay)
    along = (-(ax * dx + ay * dy) / (dx * dx + dy * dy)).clamp(0.0, 1.0)
    nearest = min(nearest, (ax + along * dx).hypot(ay + along * dy))
  }

  nearest
}

fn from_roller(profile: Profile, corner: Int, at: Int, center: F64) -> (F64, F64) {
  (radius, angle) = (F64(profile.outline.radius(corner)), F64(corner - at) * pi / 180.0)
  (radius * angle.cos() - center, radius * angle.sin())
}

test "the roller touches the outline, and never sinks into it" (
  points: List<(Degree, Point)>,
  diameter: Diameter,
  first: Degree,
) {
  var cam = cam_with(points)
  cam.apply(:resize(20, diameter))
  profile = Profile.of(cam)
  for at in first..first + full_turn by 15 {
    center = F64(cam.base + profile.lift(at)) + F64(diameter) / 2.0
    expect center > F64(profile.outline.radius(at))
    expect distance_to_edge(profile, at, center).is_near(F64(diameter) / 2.0, 0.001)
  }
}
