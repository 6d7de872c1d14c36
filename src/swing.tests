import math
import random
import vectors { vec2 }
import ./cam { Point }
import ./helpers/cams { cam_with, degrees, eccentric, measured, pivoted }
import ./helpers/read_back { is_about, tight_stretches }
import ./linkage { Arm, Linkage, PivotSide }
import ./profile { Profile }
import ./sketch { Sketch }
import ./units { Degree, Diameter, Mm }

// Makes a cam of any size, whose lever has room to spare or only just reaches. Its points crowd
// together in places, and some are at the very ends of that reach.
fn swinging_cam(seed: u64) -> Cam {
  var rng = random.new(seed)
  base = [Mm(20), Mm(60), Mm(450), Mm(1)][rng.below(4)]
  roller = Mm.units(100 + 2 * rng.below([250, 2000, 10_000, 249_000][rng.below(4)]))
  pivot = base + 1 + Mm.units(rng.below([2000, 30_000, 300_000][rng.below(3)]))
  top = base + roller.div(2, :floor)
  (shortest, longest) = ((pivot - top).abs() + 1, pivot + top - 1)
  spare = Mm.units(rng.below((longest - shortest).units + 1) / [1, 1, 30][rng.below(3)])
  arm = Arm { pivot, length: if rng.below(2) == 0 { shortest + spare } else { longest - spare } }
  var cam = Cam.new(base, roller)
  cam.apply(:resize(base, roller, Linkage { arm, side: PivotSide.all[rng.below(2)] }))

  spread = [100, 1000, 10_000, 499_000][rng.below(4)]
  var at = rng.below(360)
  for _ in 0..rng.below(16) {
    at += 1 + rng.below([1, 4, 15, 90][rng.below(4)])
    wanted = base + Mm.units(rng.below(spread) - spread / 4)
    radius = wanted.clamp(cam.reach().least, cam.reach().most)
    if cam.points[wrap(at)] is :free {
      cam.apply(
        :place(wrap(at), if rng.below(2) == 0 { :measured(radius) } else { :lift(radius - base) })
      )
    }
  }

  cam
}

// A slow model, which shares no geometry with the program. It stands as the machine does, with the
// shaft at the origin and y upward, and turns the cam under the lever.
type Machine { pivot: Vec2<F64>, arm: F64, roller_radius: F64, corners: List<Vec2<F64>> }

fn Machine.of(profile: Profile) -> Machine {
  cam = profile.cam
  Arm { pivot, length } = cam.linkage.arm else panic("it swings")
  top = F64(cam.base) + F64(cam.roller) / 2.0
  y = (F64(pivot).powi(2) - F64(length).powi(2) + top * top) / (2.0 * top)
  x = (F64(pivot).powi(2) - y * y).sqrt()
  Machine {
    pivot: vec2(if cam.linkage.side is :right { x } else { -x }, y),
    arm: F64(length),
    roller_radius: F64(cam.roller) / 2.0,
    corners: List.filled_by(361, at => turned(vec2(0.0, F64(profile.outline.radius(at))), F64(at))),
  }
}

// Turns a place clockwise round the origin.
fn turned(place: Vec2<F64>, angle: F64) -> Vec2<F64> {
  (cos, sin) = (angle.to_radians().cos(), angle.to_radians().sin())
  vec2(place.x * cos + place.y * sin, place.y * cos - place.x * sin)
}

// Returns where on the cam the roller's center is, once it has come this far along its arc from the
// outer end.
fn Machine.center(self, at: F64, traveled: F64) -> Vec2<F64> {
  outermost = @pivot.scale(@arm / @pivot.length())
  turned(@pivot + turned(outermost, -@pivot.x.sign() * (traveled / @arm).to_degrees()), at)
}

fn Machine.clearance(self, center: Vec2<F64>) -> F64 {
  var least = F64.infinity()
  for index in 0..360 {
    (side, offset) = (@corners[index + 1] - @corners[index], center - @corners[index])
    along = (offset.dot(side) / side.length_squared()).clamp(0.0, 1.0)
    least = min(least, (offset - side.scale(along)).length_squared())
  }

  least.sqrt() - @roller_radius
}

// Returns how far the roller gets along its arc. Each step is only as long as the way is clear, or
// else too short to pass through a corner by more than 0.0000002 mm.
fn Machine.travel(self, at: F64) -> F64 {
  shortest = (8e-7 * min(@roller_radius, @arm)).sqrt()
  var clear = 0.0, blocked = 0.0
  loop {
    clearance = @clearance(@center(at, blocked))
    if clearance <= 0.0 { break }
    (clear, blocked) = (blocked, blocked + max(clearance, shortest))
    if clear > @arm * math.pi { panic("the roller never met the cam") }
  }

  while blocked - clear > 1e-6 {
    middle = (clear + blocked) / 2.0
    if @clearance(@center(at, middle)) > 0.0 { clear = middle } else { blocked = middle }
  }

  blocked
}

fn Machine.rest(self, at: F64) -> Vec2<F64> { @center(at, @travel(at)) }

fn Machine.gap(self, center: Vec2<F64>, corner: Int) -> F64 {
  (center - @corners[corner]).length() - @roller_radius
}

// Returns how far the roller stays from each corner, where that's more than 0.019 mm. It's placed
// four times in a degree, and then between any two places from which it might get nearer to one.
fn Machine.gaps(self) -> List<F64> {
  var gaps = List.filled(360, F64.infinity())
  rests = List.filled_by(1441, index => @rest(F64(index) / 4.0))
  var spans =
    List.filled_by(1440, index => (F64(index) / 4.0, 0.25, rests[index], rests[index + 1]))
  while not spans.is_empty() {
    for (_, _, from, to) in spans {
      for at, edit gap in gaps { gap = min(gap, min(@gap(from, at), @gap(to, at))) }
    }

    spans = spans.flat_map(((at, width, from, to)) => {
      apart = (to - from).length()
      is_worth_it = width > 1e-9 and apart > 0.001 and degrees.any(corner => {
        gaps[corner] > 0.019 and min(@gap(from, corner), @gap(to, corner)) - apart < 0.021
      })

      if not is_worth_it { return [] }

      middle = @rest(at + width / 2.0)
      [(at, width / 2.0, from, middle), (at + width / 2.0, width / 2.0, middle, to)]
    })
  }

  gaps
}

// Returns how far the roller gets from resting on the edge, if it's moved along its arc from where
// it does rest to this distance from the shaft's center.
fn Machine.miss_of_motion(self, at: F64, distance: F64) -> F64 {
  var outside = 0.0, inside = @arm * math.pi
  for _ in 0..50 {
    middle = (outside + inside) / 2.0
    if @center(at, middle).length() > distance { outside = middle } else { inside = middle }
  }

  resting = @travel(at)
  steps = ((inside - resting).abs() / 0.005).ceil().to_int_clamped(low: 1)
  var miss = 0.0
  for step in 0..steps {
    traveled = inside + (resting - inside) * F64(step) / F64(steps)
    miss = max(miss, @clearance(@center(at, traveled)).abs())
    if miss > 0.021 { break }
  }

  miss
}

// The motion that an edge gives

fn measured_lobe(linkage: Linkage) -> Profile {
  Profile.of(cam_with(measured([(0, 20), (60, 20), (120, 26), (180, 26), (240, 20)]), linkage))
}

test "one lobe gives each kind of lever its own motion" {
  (linkage, lifts): (Linkage, List<Mm>) = each(
    (Linkage {}, [0, 3.374, 6, 3.374]),
    (pivoted(:right), [0, 2.902, 6, 3.931]),
    (pivoted(:left), [0, 3.931, 6, 2.902]),
  )
  profile = measured_lobe(linkage)
  expect [30, 90, 150, 210].map(at => profile.lift(at)) == lifts
  expect profile.outline == measured_lobe(Linkage {}).outline
}

test "the lift is that of a roller that swings in until it first meets the edge" (
  seed: u64,
  first: Degree,
) {
  set_time_limit(120s)
  profile = Profile.of(swinging_cam(seed))
  machine = Machine.of(profile)
  for at in first..first + 360 by 3 {
    lift = machine.rest(F64(at)).length() - machine.roller_radius - F64(profile.cam.base)
    expect F64(profile.lift(at)).is_near(lift, 0.001)
  }
}

// The edge that a drawn motion needs

test "one drawn motion is cut differently for each kind of lever" {
  (linkage, rising, falling): (Linkage, Mm, Mm) = each(
    (Linkage {}, 22.592, 22.592),
    (pivoted(:right), 23.055, 22.248),
    (pivoted(:left), 22.248, 23.055),
  )
  profile = Profile.of(
    cam_with([(60, :lift(0)), (120, :lift(6)), (180, :lift(6)), (240, :lift(0))], linkage)
  )
  expect is_about(profile.outline.radius(90), rising)
    and is_about(profile.outline.radius(210), falling)
  expect is_about(profile.lift(90), 3)
    and is_about(profile.lift(150), 6)
    and is_about(profile.lift(210), 3)
  expect tight_stretches(profile) is none
}

test "the edge is cut where the roller is when it has the lift" {
  (side, peak): (PivotSide, Int) = each((:right, 146), (:left, 154))
  edge = measured([(0, 20), (40, 20), (60, 22), (240, 22), (260, 20)])
  profile = Profile.of(cam_with(edge + [(150, :lift(6))], pivoted(side)))
  expect is_about(profile.lift(150), 6) and profile.outline.radius(peak) == 26
  expect profile.outline.largest_radius() == 26 and profile.outline.radius(150) < 26
  for (at, point) in edge { expect point == :measured(profile.outline.radius(at)) }
  expect tight_stretches(profile) is none
}

test "a new lever leaves the points, and the edge between those on the edge" (seed: u64) {
  cam = swinging_cam(seed)
  var sliding = copy cam
  sliding.apply(:resize(cam.base, cam.roller, Linkage {}))
  (before, after) = (Profile.of(sliding), Profile.of(cam))
  for at, radius in Sketch.of(sliding).edge {
    if radius is not none or cam.points[at] is :measured(_) {
      expect after.outline.radius(at) == before.outline.radius(at)
    }
  }
}

test "the lever can ride the whole outline, which clears its pivot" (seed: u64) {
  cam = swinging_cam(seed)
  Arm { pivot, length } = cam.linkage.arm else panic("it swings")
  for radius in Profile.of(cam).outline.radii {
    center = F64(radius) + F64(cam.roller) / 2.0
    expect radius <= pivot - 1 and center <= F64(pivot + length) - 0.999

    // The straight steps of a cut may take it a little inside its path.
    expect center >= F64((pivot - length).abs()) + 0.97
  }
}

test "a valley is rounded no deeper than the lever can ride" {
  points = measured([(0, 26), (20, 20)]) + [(120, :lift(9))]
  lowest = [Mm(35), Mm(27)].map(length => {
    linkage = Linkage { arm: Arm { pivot: 50, length } }
    Profile.of(cam_with(points, linkage)).outline.radii.min()
  })

  expect lowest[0] is some(radius) and radius < 19.5 and lowest[1] == 20
}

// Where drawn motion joins the surviving edge

// The roller is over the cam's 98° when the shaft is at 102°.
fn over_the_edge(lift: Mm) -> Profile {
  edge = measured([(0, 26), (100, 26)])
  Profile.of(cam_with(edge + [(102, :lift(lift)), (200, :lift(0))], pivoted(:right)))
}

test "motion that's drawn across a break carries on from the edge at the same speed" {
  whole = Profile.of(eccentric(pivoted(each(PivotSide.all))))
  peak = degrees.max_by(at => whole.lift(at)) else panic("there are 360")
  var points: List<(Degree, Point)> = [(peak, :lift(10))]
  for at in 70..=290 by 5 { points.push((at, whole.cam.points[at])) }
  mended = Profile.of(cam_with(points, whole.cam.linkage))
  for at in 0..360 {
    expect (mended.lift(at + 1) - mended.lift(at) * 2 + mended.lift(at - 1)).abs() <= 0.01
    expect (mended.outline.radius(at) - whole.outline.radius(at)).abs() <= 0.1
  }

  expect tight_stretches(mended) is none
}

// A measurement that's too near a lift point makes a corner. For a sliding lever, that takes up to
// 0.111 mm off this cam, and a swinging one mustn't lose more.
test "a cam's own motion, pinned among its measurements, gives that cam back" {
  (whole, offset) = (Profile.of(eccentric(pivoted(each(PivotSide.all)))), each(1..10))
  var points = List<(Degree, Point)>()
  for at in 0..360 by 10 {
    points.append([(at, :lift(whole.lift(at))), (at + offset, whole.cam.points[at + offset])])
  }

  redrawn = Profile.of(cam_with(points, whole.cam.linkage))
  for at in 0..360 {
    expect (redrawn.outline.radius(at) - whole.outline.radius(at)).abs() <= 0.111
    if at % 10 == 0 { expect redrawn.missed_lift(at) is none }
  }
}

test "the edge stays where the swing carries drawn motion over it" {
  level = over_the_edge(6)
  expect is_about(level.lift(102), 6) and is_about(level.lift(200), 0)
  expect tight_stretches(level) is none

  (lower, lowest) = (over_the_edge(5), over_the_edge(0))
  expect is_about(lower.lift(102), 6) and lower.missed_lift(102) == 5 and lower.is_too_tight(102)
  expect is_about(lower.lift(151), 2.5)
  expect lowest.missed_lift(102) == 0 and lowest.outline.radii[101..=200].all(it => it == 20)
  for profile in [level, lower, lowest] {
    expect profile.outline.radii[0..=100].all(radius => radius == 26)
  }
}

test "a lift point is met, though the swing carries it past a lone measurement" {
  (side, way): (PivotSide, Int) = each((:right, 1), (:left, -1))
  lifts: List<(Int, Mm)> = [(-30, 0), (2, 6), (50, 6), (120, 0)]
  points = lifts.map(((from, lift)) => (units.wrap(180 + from * way), Point.lift(lift)))
  profile = Profile.of(cam_with(points + measured([(180, 26)]), pivoted(side)))
  expect is_about(profile.lift(180 + 2 * way), 6) and tight_stretches(profile) is none
}

test "a ramp still rises to a lone measured peak that's followed by a sudden drop" {
  (side, way): (PivotSide, Int) = each((:right, 1), (:left, -1))
  foot = [-100, 2].map(from => (units.wrap(180 + from * way), Point.lift(0)))
  profile = Profile.of(cam_with(foot + measured([(180, 26)]), pivoted(side)))
  expect is_about(profile.lift(180 - 48 * way), 3) and profile.outline.radius(180 - 20 * way) > 25
  expect profile.missed_lift(180 + 2 * way) == 0
}

// What the roller can't follow

fn step(side: PivotSide, roller: Diameter) -> Profile {
  var cam = cam_with(measured([(0, 20), (90, 20), (94, 26), (180, 26), (270, 20)]))
  cam.apply(:resize(20, roller, pivoted(side)))
  Profile.of(cam)
}

test "a roller whose arc meets the top of a step first misses all that's under it" {
  expect tight_stretches(step(:right, 1)) == "90°"
  left = step(:left, 1)
  expect tight_stretches(left) == "86–92°" and left.lift(85) == 0
  expect (left.lift(86) - 5.94).abs() <= 0.005
  expect tight_stretches(step(:right, 8)) == "84–91°"
    and tight_stretches(step(:left, 8)) == "84–92°"
}

test "a lift in a pocket that the roller can't swing into is highlighted" {
  edge = measured([(90, 20), (94, 26), (180, 26), (270, 20)])
  var cam = cam_with(edge + [(88, :lift(0))])
  cam.apply(:resize(20, 1, pivoted(:left)))
  profile = Profile.of(cam)
  expect profile.outline.radius(88) == 20 and profile.lift(88) > 5 and profile.missed_lift(88) == 0
}

test "a lift point is met or else highlighted" (seed: u64) {
  profile = Profile.of(swinging_cam(seed))
  machine = Machine.of(profile)
  for at, point in profile.cam.points {
    if point is :lift(lift) and profile.missed_lift(at) is none {
      center = F64(profile.cam.base + lift) + machine.roller_radius
      expect machine.miss_of_motion(F64(at), center) <= 0.021
    }
  }
}

test "a corner is highlighted just where the swinging roller misses by more than 0.02 mm" (
  seed: u64,
) {
  set_time_limit(120s)
  profile = Profile.of(swinging_cam(seed))
  (machine, drawn) = (Machine.of(profile), Sketch.of(profile.cam).paths.join([]))
  for at, gap in machine.gaps() {
    var miss = 0.0
    for center in drawn {
      if center.angle.floor_mod(360.0) == F64(at) {
        miss = max(miss, machine.miss_of_motion(F64(at), center.distance))
      }
    }

    expect if profile.missed_lift(at) is none { miss <= 0.021 } else { miss > 0.019 }
    expect if profile.is_too_tight(at) { max(gap, miss) > 0.019 } else { gap <= 0.021 }
  }
}
