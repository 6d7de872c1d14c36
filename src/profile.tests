import math { pi }
import random
import ./cam { Point }
import ./helpers/cams { cam_with, eccentric }
import ./helpers/read_back { tight_stretches }
import ./linkage { Linkage }
import ./roller { Spot }
import ./units { Degree, Diameter, Lift, Radius }

fn with_roller(take cam: Cam, diameter: Diameter) -> Profile {
  cam.apply(:resize(cam.base, diameter, cam.linkage))
  Profile.of(cam)
}

// Slow models of a roller that slides

fn from_roller(profile: Profile, corner: Int, at: F64, center: F64) -> (F64, F64) {
  (radius, angle) = (F64(profile.outline.radius(corner)), (F64(corner) - at) * pi / 180.0)
  (radius * angle.cos() - center, radius * angle.sin())
}

// Returns how far the roller's center is from the nearest part of the edge. This is the slow and
// obvious way, and shares no geometry with the program.
fn distance_to_edge(profile: Profile, at: F64, center: F64) -> F64 {
  var nearest = F64.infinity()
  for corner in 0..full_turn {
    (ax, ay) = from_roller(profile, corner, at, center)
    (bx, by) = from_roller(profile, corner + 1, at, center)
    (dx, dy) = (bx - ax, by - ay)
    along = (-(ax * dx + ay * dy) / (dx * dx + dy * dy)).clamp(0.0, 1.0)
    nearest = min(nearest, (ax + along * dx).hypot(ay + along * dy))
  }

  nearest
}

// Returns how far the roller sinks into the edge when it touches a corner from this direction.
fn overlap(profile: Profile, corner: Int, tilt: F64) -> F64 {
  (radius, roller_radius) = (F64(profile.outline.radius(corner)), profile.cam.roller_radius())
  x = radius + roller_radius * tilt.to_radians().cos()
  y = roller_radius * tilt.to_radians().sin()
  roller_radius - distance_to_edge(profile, F64(corner) + y.atan2(x).to_degrees(), x.hypot(y))
}

// Tries every direction, and then finer ones around the best.
fn least_overlap(profile: Profile, corner: Int) -> F64 {
  coarse = List.filled_by(179, step => F64(step - 89))
  best = coarse.min_by(tilt => overlap(profile, corner, tilt)) else panic("there are 179")
  fine = List.filled_by(41, step => overlap(profile, corner, best + F64(step - 20) / 20.0))
  fine.min_by(depth => depth) else panic("there are 41")
}

// Lets the roller fall along a ray onto the corners and sides within `spread` degrees, and returns
// its center.
fn dropped(profile: Profile, at: F64, spread: Int) -> (F64, F64) {
  radius = profile.cam.roller_radius()
  var center = 0.0
  for corner in whole_below(at) - spread..=whole_below(at) + spread {
    (ax, ay) = from_roller(profile, corner, at, 0.0)
    (bx, by) = from_roller(profile, corner + 1, at, 0.0)
    if ay.abs() <= radius {
      center = max(center, ax + (radius * radius - ay * ay).sqrt())
    }

    length = (bx - ax).hypot(by - ay)
    along = (radius * (bx - ax) / length - ay) / (by - ay)
    if 0.0 <= along <= 1.0 {
      center = max(center, ax + along * (bx - ax) + radius * (by - ay) / length)
    }
  }

  (center * at.to_radians().cos(), center * at.to_radians().sin())
}

fn apart(a: (F64, F64), b: (F64, F64)) -> F64 { (a.0 - b.0).hypot(a.1 - b.1) }

// Returns the least value of a function that falls and then rises.
fn least_between(from: F64, to: F64, value: fn(F64) -> F64) -> F64 {
  var low = from, high = to
  for _ in 0..25 {
    middle = (low + high) / 2.0
    if value(middle) < value(middle + 1e-10) { high = middle } else { low = middle }
  }

  value(low)
}

// Returns how far the roller stays from each corner up to 60°. It's placed 32 times in a degree,
// and then ever more finely wherever it's passing closest.
fn gaps(profile: Profile) -> List<F64> {
  radius = profile.cam.roller_radius()
  smallest = F64(profile.outline.radii.min() else panic("there are 360"))
  spread = if radius < smallest {
    whole_below((radius / smallest).asin().to_degrees()) + 2
  } else {
    180
  }

  angles = List.filled_by((60 + 2 * spread) * 32, step => F64(step - spread * 32) / 32.0)
  track = angles.map(at => dropped(profile, at, spread))
  List.filled_by(61, corner => {
    target = from_roller(profile, corner, 0.0, 0.0)
    distances = track.map(center => apart(center, target))
    var nearest = distances.min_by(distance => distance) else panic("it was placed")
    for step in 1..track.size - 1 {
      is_closest = distances[step] <= min(distances[step - 1], distances[step + 1])
      if is_closest and nearest > radius + 0.001 {
        nearest = min(nearest, least_between(angles[step - 1], angles[step + 1], at => {
          apart(dropped(profile, at, spread), target)
        }))
      }
    }

    nearest - radius
  })
}

// Returns how far the roller would be from resting on the edge, if it made the motion that's drawn
// at this degree.
fn miss_of_motion(profile: Profile, paths: [List<Spot>], at: Int) -> F64 {
  var miss = 0.0
  for center in paths.join([]) {
    if center.angle.floor_mod(360.0) != F64(at) { continue }

    side = if center.distance > F64(profile.outline.radius(at)) { 1.0 } else { -1.0 }
    height = side * distance_to_edge(profile, F64(at), center.distance)
    miss = max(miss, (height - profile.cam.roller_radius()).abs())
  }

  miss
}

// The motion that an edge gives

test "an eccentric disk gives the textbook motion, which depends on the roller" {
  var cam = eccentric()
  cam.apply(:resize(20, each(Diameter(0.5), Diameter(8), Diameter(60)), Linkage {}))
  profile = Profile.of(cam)
  apart = 25.0 + cam.roller_radius()
  for at in 0..full_turn {
    angle = F64(at) * pi / 180.0
    expected = 5.0 * angle.cos() + (apart * apart - 25.0 * angle.sin().powi(2)).sqrt() - apart + 5.0
    expect F64(profile.lift(at)).is_near(expected, 0.003) and not profile.is_too_tight(at)
  }
}

test "the roller meets a tooth before the tooth is under it" {
  profile = Profile.of(cam_with([(89, :edge(20)), (90, :edge(23)), (91, :edge(20))]))
  expect profile.lift(90) == 3 and profile.lift(85) > 2 and profile.lift(75) == 0
}

test "the roller touches the outline, and never sinks into it" (
  points: List<(Degree, Point)>,
  diameter: Diameter,
  first: Degree,
) {
  var cam = cam_with(points)
  cam.apply(:resize(20, diameter, Linkage {}))
  profile = Profile.of(cam)
  for at in first..first + full_turn by 15 {
    center = F64(cam.base + profile.lift(at)) + F64(diameter) / 2.0
    expect center > F64(profile.outline.radius(at))
    expect distance_to_edge(profile, F64(at), center).is_near(F64(diameter) / 2.0, 0.001)
  }
}

// The edge that a drawn motion needs

test "a drawn motion is the motion that its cam gives" {
  profile = Profile.of(cam_with([(0, :lift(0)), (60, :lift(6)), (120, :lift(6)), (180, :lift(0))]))
  for at in 0..=60 {
    t = F64(at) / 60.0
    expect F64(profile.lift(at)).is_near(6.0 * t * t / (t * t + (1.0 - t) * (1.0 - t)), 0.005)
  }

  // In a dwell the edge is just the lift above the base circle, but on a slope the roller touches
  // it off to one side, so it has to be lower.
  expect profile.lift(90) == 6 and profile.outline.radius(90) == 26
  expect profile.lift(270) == 0 and profile.outline.radius(270) == 20
  expect profile.outline.radius(30) < 22.7
  expect tight_stretches(profile) is none
}

test "drawing a cam's own motion gives that cam back" {
  original = Profile.of(eccentric())
  redrawn = Profile.of(cam_with(List.filled_by(72, index => {
    (wrap(index * 5), Point.lift(Lift.of(original.lift(index * 5)) else panic("it's up to 10")))
  })))

  for at in 0..full_turn {
    expect (redrawn.outline.radius(at) - original.outline.radius(at)).abs() <= 0.005
  }
}

test "a new base radius or roller recuts the drawn motion, and leaves the edge alone" {
  var cam = cam_with([(0, :measured(20)), (30, :edge(21)), (120, :lift(6)), (200, :lift(6))])
  before = Profile.of(cam)
  cam.apply(:resize(each(Radius(17), Radius(23)), each(Diameter(2), Diameter(12)), cam.linkage))
  after = Profile.of(cam)
  expect after.outline.radii[0..=30] == before.outline.radii[0..=30]
  expect after.lift(160) == 6 and after.outline.radius(160) == cam.base + 6
  expect tight_stretches(after) is none
}

// Where drawn motion joins the surviving edge

// Draws 20° of sloping edge, with a lift point some way beyond each end. Each is level with its
// end, or a little or a lot above or below it.
fn sloping_edge_with_motion(seed: u64) -> Profile {
  var rng = random.new(seed)
  var cam = Cam.new(20, Mm.units(1000 + rng.below(11_000)))
  for (end, direction) in [(170, -1), (190, 1)] {
    height = Mm.units(rng.below(8000))
    spread = [0, 50, 500, 3000][rng.below(4)]
    lift = height + Mm.units(rng.below(2 * spread + 1) - spread)
    cam.apply(:place(wrap(end), :measured(cam.base + height)))
    cam.apply(:place(wrap(end + direction * (40 + rng.below(80))), :lift(lift)))
  }

  Profile.of(cam)
}

// Returns the radius of the nearest point in this direction. A lift point's is that of its dwell.
fn next_radius(cam: Cam, from: Int, direction: Int) -> Mm {
  var at = from + direction
  loop {
    match cam.points[wrap(at)] {
      :measured(radius) | :edge(radius) => return radius
      :lift(lift) => return cam.base + lift
      :free => at += direction
    }
  }
}

test "motion that's drawn across a break carries on from the surviving edge" {
  whole = Profile.of(eccentric())
  var points: List<(Degree, Point)> = [(0, :lift(10))]
  for at in 70..=290 by 5 { points.push((at, whole.cam.points[at])) }
  mended = Profile.of(cam_with(points))

  // The lever's speed doesn't jump at either join.
  for at in 0..full_turn {
    expect (mended.lift(at + 1) - mended.lift(at) * 2 + mended.lift(at - 1)).abs() <= 0.01
    expect (mended.outline.radius(at) - whole.outline.radius(at)).abs() <= 0.05
  }

  expect tight_stretches(mended) is none
}

test "adjusting the motion doesn't bend the surviving edge" (lift: Lift) {
  edge: List<(Degree, Point)> = [(0, :measured(20)), (30, :measured(21)), (60, :measured(25))]
  before = Profile.of(cam_with(edge + [(100, :lift(6)), (300, :lift(0))]))
  after =
    Profile.of(cam_with(edge + [(100, :lift(6)), (300, :lift(0)), (each(100, 300), :lift(lift))]))
  expect after.outline.radii[0..=60] == before.outline.radii[0..=60]
}

test "drawn motion carries on from an edge of up to 60°, and from a steeper one it's a corner" {
  // These rise at 59.9° and 60.2°.
  (radius, is_corner): (Radius, Bool) = each((20.62, false), (20.63, true))
  cam = cam_with([(0, :measured(20)), (1, :measured(radius)), (90, :lift(6))])
  start = Sketch.of(cam).paths[0][0]
  expect (start == Spot { angle: 1.0, distance: F64(radius) + 4.0 }) == is_corner
}

test "a dwell that's drawn next to a sloping edge is flat" {
  edge: List<(Degree, Point)> = [
    (0, :measured(20)),
    (40, :measured(20)),
    (60, :measured(26)),
    (240, :measured(26)),
    (260, :measured(20)),
  ]

  after_fall = Profile.of(cam_with(edge + [(330, :lift(0))]))
  expect after_fall.outline.radii[260..].all(radius => radius == 20)

  // The edge meets that dwell in a hollow corner, which the roller can't get into.
  expect after_fall.is_too_tight(260) and after_fall.lift(270) == 0

  after_rise = Profile.of(cam_with(edge + [(150, :lift(6))]))
  expect after_rise.outline.radii[60..=240].all(radius => radius == 26)
  for at in 50..=250 { expect not after_rise.is_too_tight(at) }
}

test "the outline stays between the points on either side, but for rounding a valley" (seed: u64) {
  profile = sloping_edge_with_motion(seed)
  foot = min(profile.outline.radius(170), profile.outline.radius(190))
  for at, point in profile.cam.points {
    if point is not :free { continue }

    (behind, ahead) = (next_radius(profile.cam, at, -1), next_radius(profile.cam, at, 1))
    (low, high, radius) = (min(behind, ahead), max(behind, ahead), profile.outline.radius(at))
    expect radius <= high

    // Motion that turns back up from the foot of the slope may first dip by a third of its rise.
    expect radius >= low or (low == foot and (low - radius) * 3 <= high - low + 0.001)
  }
}

test "the top of a slope is never in the way of the motion that leads on from it" (seed: u64) {
  profile = sloping_edge_with_motion(seed)
  (top, direction) = if profile.outline.radius(170) > profile.outline.radius(190) {
    (170, -1)
  } else {
    (190, 1)
  }

  for distance in -5..=30 {
    // A small roller gets round the top within a degree. The outline's straight side may then pass
    // under that bend, and leave the roller just short of the drawn lift.
    at = top + direction * distance
    is_short = profile.missed_lift(at) is some(drawn) and 0 < drawn - profile.lift(at) < 0.05
    expect not profile.is_too_tight(at) or (distance <= 0 and is_short)
  }
}

// Generated points are seldom neighbors, and it's between neighbors that slopes get extreme.
test "any crowd of points gives an outline through the measured ones" (
  seed: u64,
  diameter: Diameter,
) {
  var rng = random.new(seed), cam = Cam.new(20, diameter), at = rng.below(full_turn)
  for _ in 0..rng.below(12) {
    at += 1 + rng.below([1, 3, 120][rng.below(3)])
    radius: Mm = if rng.below(4) == 0 {
      [Mm(1), Mm(500)][rng.below(2)]
    } else {
      Mm.units(1000 + rng.below([100, 3000, 499_000][rng.below(3)]))
    }

    cam.apply(
      :place(wrap(at), if rng.below(2) == 0 { :measured(radius) } else { :lift(radius - 20) })
    ) catch _ {}
  }

  outline = Profile.of(cam).outline
  for angle, point in cam.points {
    if point is :measured(radius) { expect outline.radius(angle) == radius }
  }

  expect outline.radii.all(radius => radius >= 0.5)
}

// What the roller can't follow

// Crowds points into the first 60° of an ordinary cam, to make peaks and hollows of all shapes.
fn rough_profile(heights: [(Bool, u8)], size: u8) -> Profile {
  var points: List<(Degree, Point)> = [(0, :edge(20)), (60, :edge(20))]
  for index, (is_lift, height) in heights {
    lift = Mm.units(Int(height) * 20)
    point: Point = if is_lift { :lift(lift) } else { :measured(Mm(20) + lift) }
    points.push((wrap(index * 7 % 60), point))
  }

  with_roller(cam_with(points), Mm(1) + Mm.units(Int(size) * 100))
}

test "a hollow is highlighted just when the roller is too large for it, even across 0°" {
  // A round bite of radius 5, whose center is 22 mm from the shaft's.
  cam = cam_with(List.filled_by(full_turn, at => {
    angle = F64(at) * pi / 180.0
    aside = 22.0 * angle.sin()
    bite = 22.0 * angle.cos() - (25.0 - aside * aside).sqrt()
    radius = if aside.abs() < 5.0 and 0.0 < bite < 20.0 { to_mm(bite) } else { Mm(20) }
    (wrap(at), Point.measured(Radius.of(radius) else panic("it's from 17 to 20")))
  }))

  expect tight_stretches(with_roller(cam, 9.9)) is none

  // This one rests on the corners at the rim, which are 12° to either side.
  expect tight_stretches(with_roller(cam, 12)) == "349–11°"
}

test "a peak in the motion that's sharper than the roller is highlighted" {
  cam = cam_with([(80, :lift(0)), (90, :lift(3)), (100, :lift(0))])
  profile = with_roller(cam, 8)
  expect profile.is_too_tight(90) and profile.missed_lift(90) == 3 and profile.lift(90) < 2.5
  expect not profile.is_too_tight(70) and not profile.is_too_tight(110)

  // A small roller gets to the top. It only misses where the flat sides cut across the sharpest
  // bend.
  small = with_roller(cam, 1)
  expect small.lift(90) == 3 and tight_stretches(small) == "88°, 92°"
}

test "a measured point stays, and is highlighted, when it's in the way of the motion" {
  profile =
    Profile.of(cam_with([(0, :lift(0)), (87, :lift(0)), (90, :measured(25)), (93, :lift(0))]))
  expect profile.outline.radius(90) == 25 and profile.lift(87) > 4
  expect profile.is_too_tight(87) and profile.is_too_tight(93)
}

test "a lift that's missed at the foot of a wall is highlighted" {
  var heights = List.filled(70, (false, u8(0)))
  (heights[0], heights[9], heights[69]) = ((false, 172), (true, 0), (true, 5))
  profile = rough_profile(heights, 5)
  expect profile.cam.points[3] == :lift(0.1) and profile.missed_lift(3) == 0.1
}

test "a lift down in a slot that's narrower than the roller is highlighted" {
  profile = Profile.of(cam_with([(89, :measured(28)), (90, :lift(0)), (91, :measured(28))]))
  expect profile.missed_lift(90) == 0
}

test "a miss is highlighted as soon as it's more than 0.02 mm" {
  // Across a hollow of 2°, the roller comes down to 20 cos 1° + √(4² - (20 sin 1°)²) - 4 = 19.9817.
  (radius, expected): (Radius, Text?) = each((19.962, none), (19.961, "90°"))
  hollow = Profile.of(cam_with([(89, :edge(20)), (90, :edge(radius)), (91, :edge(20))]))
  expect tight_stretches(hollow) == expected

  (lift, given, is_missed): (Lift, Mm, Bool) = each((1.08, 1.066, false), (1.1, 1.077, true))
  peak = Profile.of(cam_with([(80, :lift(0)), (90, :lift(lift)), (100, :lift(0))]))
  expect peak.lift(90) == given and peak.is_too_tight(90) == is_missed
}

test "a corner that the roller follows, next to one that it misses, isn't highlighted" {
  (top, radius, diameter, expected): (Degree, Radius, Diameter, Text) =
    each((94, 26, 0.5, "90°"), (93, 24, 1, "90°"), (94, 26, 8, "84–91°"))
  cam = cam_with([
    (0, :measured(20)),
    (90, :measured(20)),
    (top, :measured(radius)),
    (180, :measured(radius)),
    (270, :measured(20)),
  ])
  expect tight_stretches(with_roller(cam, diameter)) == expected
}

test "a corner that no roller can touch is highlighted" (heights: List<(Bool, u8)>, size: u8) {
  profile = rough_profile(heights, size)
  for corner in 0..=60 by 6 {
    if not profile.is_too_tight(corner) { expect least_overlap(profile, corner) <= 0.025 }
  }
}

test "a lift point that the roller can't get to is highlighted" (
  heights: List<(Bool, u8)>,
  size: u8,
) {
  profile = rough_profile(heights, size)
  roller_radius = profile.cam.roller_radius()
  for at, point in profile.cam.points {
    if point is :lift(lift) and not profile.is_too_tight(at) {
      center = F64(profile.cam.base + lift) + roller_radius
      expect distance_to_edge(profile, F64(at), center).is_near(roller_radius, 0.025)
    }
  }
}

// These cams are from 1 to 450 mm in radius, and their bumps are from 0.1 to 10 mm high.
test "a corner is highlighted just where the roller misses by more than 0.02 mm" (seed: u64) {
  set_time_limit(120s)
  var rng = random.new(seed), at = 1
  base = [Mm(20), Mm(60), Mm(450), Mm(1)][rng.below(4)]
  highest = [100, 1000, 10_000][rng.below(3)]
  var cam = Cam.new(base, Mm.units(100 + rng.below([500, 4000, 20_000][rng.below(3)])))
  cam.apply(:place(0, :edge(base)))
  cam.apply(:place(60, :edge(base)))
  while at < 60 {
    lift = Mm.units(rng.below(highest))
    cam.apply(
      :place(wrap(at), if rng.below(3) == 0 { :lift(lift) } else { :measured(base + lift) })
    )
    at += 1 + rng.below([1, 4, 15][rng.below(3)])
  }

  // The model's own steps may add a thousandth.
  (profile, paths) = (Profile.of(cam), Sketch.of(cam).paths)
  for corner, gap in gaps(profile) {
    miss = max(gap, miss_of_motion(profile, paths, corner))
    expect if profile.is_too_tight(corner) { miss > 0.019 } else { miss <= 0.021 }
  }
}
