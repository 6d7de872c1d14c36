// Makes the cams and shafts that tests start from.
import random
import ../cam { Cam, Change, Point }
import ../lever { Settings }
import ../linkage { Arm, Linkage, PivotSide }
import ../shaft { Shaft }
import ../units { Degree, Mm, full_turn, to_mm, wrap }

// The shaft of three cams that README.md offers to try.
pub const example: [u8] = embed "../../example/shaft.json"

pub const degrees: List<Degree> = List.filled_by(full_turn, wrap)

pub fn measured(radii: [(Degree, Mm)]) -> List<(Degree, Point)> {
  radii.map(((at, radius)) => (at, Point.measured(radius)))
}

// Leaves out any point that the cam refuses, as the program would.
pub fn cam_with(points: [(Degree, Point)], linkage: Linkage = Linkage {}) -> Cam {
  var cam = Cam.new(20, 8)
  cam.apply(:resize(20, 8, linkage))
  for (at, point) in points {
    cam.apply(:place(at, point)) catch _ {}
  }

  cam
}

// Makes a shaft of one cam. It too leaves out any point that's refused.
pub fn shaft_with(
  points: [(Degree, Point)],
  settings: Settings = Settings { name: "Cam 1" },
) -> Shaft {
  var shaft = Shaft.new(settings)
  for (at, point) in points {
    shaft.redraw(0, [:place(at, point)]) catch _ {}
  }

  shaft
}

// A disk of radius 25 whose center is 5 mm off the shaft's, measured at every degree.
pub fn eccentric(linkage: Linkage = Linkage {}) -> Cam {
  radii = degrees.map(at => {
    angle = F64(at).to_radians()
    (at, to_mm(5.0 * angle.cos() + (625.0 - 25.0 * angle.sin().powi(2)).sqrt()))
  })

  cam_with(measured(radii), linkage)
}

// With an 8 mm roller, this lever can ride radii from 12 to 49 mm.
pub fn pivoted(side: PivotSide) -> Linkage { Linkage { arm: Arm { pivot: 50, length: 35 }, side } }

// Makes cams of an ordinary size, each mounted at its own angle. They have points of every kind,
// some of them too close together for the roller.
pub fn random_shaft(seed: u64, cams: Int = 1) -> Shaft {
  var rng = random.new(seed)
  var shaft = Shaft.new(random_settings(edit rng, 0))
  for index in 0..cams {
    if index > 0 { shaft.add(random_settings(edit rng, index)) }
    shaft.redraw(index, random_points(edit rng, shaft.levers[index].profile.cam.base))
  }

  shaft
}

// Gives a shaft's first cam a lever that swings, and that reaches all of `random_shaft`'s radii.
pub fn with_pivot(take shaft: Shaft, seed: u64) -> Shaft {
  var rng = random.new(seed)
  pivot = Mm(40) + Mm.units(rng.below(30_000))
  arm = Arm { pivot, length: pivot + Mm.units(rng.below(14_000) - 7000) }
  linkage = Linkage { arm, side: PivotSide.all[rng.below(2)] }
  shaft.configure(0, Settings { ..shaft.levers[0].settings(), linkage })
  shaft
}

fn random_settings(edit rng: random.Rng, index: Int) -> Settings {
  Settings {
    name: "Cam {index}",
    base: Mm.units(10_000 + rng.below(20_000)),
    roller: Mm.units(1000 + rng.below(12_000)),
    phase: 1 + rng.below(359),
    clearance: Mm.units(rng.below(4000)),
  }
}

fn random_points(edit rng: random.Rng, base: Mm) -> List<Change> {
  var changes = List<Change>()
  first = rng.below(full_turn)
  var at = first
  while at < first + full_turn {
    lift = Mm.units(rng.below(8000) - 2000)
    point = [Point.lift(lift), Point.edge(base + lift), Point.measured(base + lift)][rng.below(3)]
    changes.push(:place(wrap(at), point))
    at += if rng.below(4) == 0 { 1 + rng.below(6) } else { 20 + rng.below(60) }
  }

  changes
}

// Makes cams that each have one lobe, which may conflict with the others. Each rests at its base
// radius, or at or just past its lever's limit, or well past it, on either side. Returns the lowest
// lift of each one that's past its limit.
pub fn shaft_with_doubts(seed: u64) -> (Shaft, List<Mm?>) {
  var rng = random.new(seed), doubts = List<Mm?>()
  var shaft = Shaft.new(random_settings(edit rng, 0))
  for index in 0..=rng.below(3) {
    if index > 0 { shaft.add(random_settings(edit rng, index)) }
    Settings { base, clearance, .. } = shaft.levers[index].settings()
    excess = [-clearance, 0, 0.001, 3][rng.below(4)]
    lowest = (clearance + excess) * [-1, 1][rng.below(2)]
    (rest, top) = (Point.measured(base + lowest), Point.measured(base + lowest + 5))
    shaft.redraw(index, [:place(0, rest), :place(50, top), :place(100, rest)])
    doubts.push(if excess > 0 { lowest } else { none })
  }

  (shaft, doubts)
}
