// Works out a cam's whole edge from its points.
import ./cam { Cam }
import ./curve { Knot }
import ./roller { Spot }
import ./units { Degree, Mm, Radius, full_turn, to_mm, wrap }

// The edge has a corner at each whole degree, and runs straight from one to the next. There's only
// one radius for 0° and 360°, so it can't fail to close, and it can't cross itself.
pub data Outline { radii: [Radius; full_turn] }

// The angle may be any number of turns ahead or behind.
pub fn Outline.radius(self, angle: Int) -> Mm { @radii[wrap(angle)] }

// Returns the corners from 0° to 360°, so the last is the first again.
pub fn Outline.corners(self) -> List<Spot> {
  List.filled_by(full_turn + 1, at => Spot { angle: F64(at), distance: F64(@radius(at)) })
}

pub fn Outline.of(cam: Cam) -> Outline {
  claim every at in 0..full_turn {
    if cam.points[at] is :measured(radius) | :edge(radius) { result.radii[at] == radius }
  }

  filled = fill_gaps(cam)
  var radii = [cam.base; full_turn]
  for at in 0..full_turn {
    radii[at] = match cam.points[at] {
      :measured(radius) | :edge(radius) => radius
      :free => Radius.of(to_mm(filled[at])) else panic("the curve stays between its points")
    }
  }

  Outline { radii }
}

// A cam's points in order of angle, repeated for every turn, so that the gap across 0° is like any
// other.
type Ring { knots: List<Knot> }

fn Ring.of(cam: Cam) -> Ring {
  var knots = List<Knot>()
  for at, point in cam.points {
    if point is :measured(radius) | :edge(radius) {
      knots.push(Knot { angle: F64(at), height: F64(radius) })
    }
  }

  Ring { knots }
}

fn Ring.knot(self, index: Int) -> Knot {
  knot = @knots[index.floor_mod(@knots.size)]
  Knot { ..knot, angle: knot.angle + F64(index.floor_div(@knots.size) * full_turn) }
}

fn Ring.edge_knot(self, index: Int) -> Knot {
  here = @knot(index)
  Knot { ..here, slope: curve.slope_through(@knot(index - 1), here, @knot(index + 1)) }
}

fn fill_gaps(cam: Cam) -> [F64; full_turn] {
  ring = Ring.of(cam)
  var radii = [F64(cam.base); full_turn]
  for index in 0..ring.knots.size {
    (from, to) = (ring.edge_knot(index), ring.edge_knot(index + 1))
    for at in whole(from.angle) + 1..whole(to.angle) {
      radii[wrap(at)] = curve.height_between(from, to, F64(at))
    }
  }

  radii
}

fn whole(angle: F64) -> Int { angle.to_int() else panic("an angle is within a few turns") }
