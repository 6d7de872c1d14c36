import math
import random
import vectors { vec2 }
import ./cam { Point }
import ./helpers { cam_with, pivoted }
import ./linkage { Arm, Linkage, PivotSide }
import ./profile { Profile }
import ./stretches
import ./units { Degree, Diameter, Mm }

fn measured(points: [(Degree, Mm)]) -> List<(Degree, Point)> {
  points.map(((at, radius)) => (at, Point.measured(radius)))
}

fn lobe(linkage: Linkage) -> Profile {
  Profile.of(cam_with(measured([(0, 20), (60, 20), (120, 26), (180, 26), (240, 20)]), linkage))
}

test "one lobe gives each kind of lever its own motion" {
  (linkage, lifts): (Linkage, List<Mm>) = each(
    (Linkage {}, [0, 3.374, 6, 3.374]),
    (pivoted(:right), [0, 2.902, 6, 3.931]),
    (pivoted(:left), [0, 3.931, 6, 2.902]),
  )
  profile = lobe(linkage)
  expect [30, 90, 150, 210].map(at => profile.lift(at)) == lifts
  expect profile.outline == lobe(Linkage {}).outline
}

// A slow model, which shares no geometry with the program. It stands as the machine does, with the
// shaft at the origin and y upward, and turns the cam under the lever.
type Machine { pivot: Vec2<F64>, arm: F64, roller_radius: F64, corners: List<Vec2<F64>> }

fn Machine.of(profile: Profile) -> Machine {
  cam = profile.cam
  Arm { pivot, length } = cam.linkage.arm else panic("it swings")
  top = F64(cam.base) + F64(cam.roller) / 2.0
  y = (F64(pivot).powi(2) - F64(length).powi(2) + top * top) / (2.0 * top)
  x = (F64(pivot).powi(2) - y * y).sqrt()
  Machine {
    pivot: vec2(if cam.linkage.side is :right { x } else { -x }, y),
    arm: F64(length),
    roller_radius: F64(cam.roller) / 2.0,
    corners: List.filled_by(361, at => turned(vec2(0.0, F64(profile.outline.radius(at))), F64(at))),
  }
}

// Turns a place clockwise round the origin.
fn turned(place: Vec2<F64>, angle: F64) -> Vec2<F64> {
  (cos, sin) = (angle.to_radians().cos(), angle.to_radians().sin())
  vec2(place.x * cos + place.y * sin, place.y * cos - place.x * sin)
}

// Returns where on the cam the roller's center is, once it has come this far along its arc from the
// outer end.
fn Machine.center(self, at: F64, traveled: F64) -> Vec2<F64> {
  outermost = @pivot.scale(@arm / @pivot.length())
  turned(@pivot + turned(outermost, -@pivot.x.sign() * (traveled / @arm).to_degrees()), at)
}

fn Machine.clearance(self, center: Vec2<F64>) -> F64 {
  var least = F64.infinity()
  for index in 0..360 {
    (side, offset) = (@corners[index + 1] - @corners[index], center - @corners[index])
    along = (offset.dot(side) / side.length_squared()).clamp(0.0, 1.0)
    least = min(least, (offset - side.scale(along)).length_squared())
  }

  least.sqrt() - @roller_radius
}

// Returns how far the roller gets along its arc. Each step is only as long as the way is clear.
fn Machine.travel(self, at: F64) -> F64 {
  var traveled = 0.0
  loop {
    clearance = @clearance(@center(at, traveled))
    if clearance < 1e-7 { return traveled }
    traveled += clearance
    if traveled > @arm * math.pi { panic("the roller never met the cam") }
  }
}

fn Machine.rest(self, at: F64) -> Vec2<F64> { @center(at, @travel(at)) }

// Makes a cam of any size, whose lever has room to spare or only just reaches. Its points crowd
// together in places, and some are at the very ends of that reach.
fn swinging_cam(seed: u64) -> Cam {
  var rng = random.new(seed)
  base = [Mm(20), Mm(60), Mm(450), Mm(1)][rng.below(4)]
  roller = Mm.units(100 + 2 * rng.below([250, 2000, 10_000, 249_000][rng.below(4)]))
  pivot = base + 1 + Mm.units(rng.below([2000, 30_000, 300_000][rng.below(3)]))
  top = base + roller.div(2, :floor)
  (shortest, longest) = ((pivot - top).abs() + 1, pivot + top - 1)
  spare = Mm.units(rng.below((longest - shortest).units + 1) / [1, 1, 30][rng.below(3)])
  arm = Arm { pivot, length: if rng.below(2) == 0 { shortest + spare } else { longest - spare } }
  var cam = Cam.new(base, roller)
  cam.apply(:resize(base, roller, Linkage { arm, side: PivotSide.all[rng.below(2)] }))

  spread = [100, 1000, 10_000, 499_000][rng.below(4)]
  var at = rng.below(360)
  for _ in 0..rng.below(16) {
    at += 1 + rng.below([1, 4, 15, 90][rng.below(4)])
    wanted = base + Mm.units(rng.below(spread) - spread / 4)
    radius = wanted.clamp(cam.reach().least, cam.reach().most)
    if cam.points[wrap(at)] is :free {
      cam.apply(
        :place(wrap(at), if rng.below(2) == 0 { :measured(radius) } else { :lift(radius - base) })
      )
    }
  }

  cam
}

test "the lift is that of a roller that swings in until it first meets the edge" (
  seed: u64,
  first: Degree,
) {
  set_time_limit(120s)
  profile = Profile.of(swinging_cam(seed))
  machine = Machine.of(profile)
  for at in first..first + 360 by 3 {
    lift = machine.rest(F64(at)).length() - machine.roller_radius - F64(profile.cam.base)
    expect F64(profile.lift(at)).is_near(lift, 0.001)
  }
}

fn tight_stretches(profile: Profile) -> Text? { stretches.describe(at => profile.is_too_tight(at)) }

fn step(side: PivotSide, roller: Diameter) -> Profile {
  var cam = cam_with(measured([(0, 20), (90, 20), (94, 26), (180, 26), (270, 20)]))
  cam.apply(:resize(20, roller, pivoted(side)))
  Profile.of(cam)
}

test "a roller whose arc meets the top of a step first misses all that's under it" {
  expect tight_stretches(step(:right, 1)) == "90°"
  left = step(:left, 1)
  expect tight_stretches(left) == "86–92°" and left.lift(85) == 0
  expect (left.lift(86) - 5.94).abs() <= 0.005
  expect tight_stretches(step(:right, 8)) == "84–91°"
    and tight_stretches(step(:left, 8)) == "84–92°"
}

const degrees: List<Int> = List.filled_by(360, at => at)

// Returns how far the roller stays from each corner, where that's more than 0.019 mm. It's placed
// four times in a degree, and then between any two places from which it might get nearer to one.
fn Machine.gaps(self) -> List<F64> {
  var gaps = List.filled(360, F64.infinity())
  rests = List.filled_by(1441, index => @rest(F64(index) / 4.0))
  var spans =
    List.filled_by(1440, index => (F64(index) / 4.0, 0.25, rests[index], rests[index + 1]))
  while not spans.is_empty() {
    for (_, _, from, to) in spans {
      for at, edit gap in gaps { gap = min(gap, min(@gap(from, at), @gap(to, at))) }
    }

    spans = spans.flat_map(((at, width, from, to)) => {
      apart = (to - from).length()
      is_worth_it = width > 1e-9 and apart > 0.001 and degrees.any(corner => {
        gaps[corner] > 0.019 and min(@gap(from, corner), @gap(to, corner)) - apart < 0.021
      })

      if not is_worth_it { return [] }

      middle = @rest(at + width / 2.0)
      [(at, width / 2.0, from, middle), (at + width / 2.0, width / 2.0, middle, to)]
    })
  }

  gaps
}

fn Machine.gap(self, center: Vec2<F64>, corner: Int) -> F64 {
  (center - @corners[corner]).length() - @roller_radius
}

test "a corner is highlighted just where the swinging roller misses by more than 0.02 mm" (
  seed: u64,
) {
  set_time_limit(120s)
  profile = Profile.of(swinging_cam(seed))
  for at, gap in Machine.of(profile).gaps() {
    if profile.missed_lift(at) is none {
      expect if profile.is_too_tight(at) { gap > 0.019 } else { gap <= 0.021 }
    }
  }
}
