// Joins up a cam's points. A gap between two points on the edge is filled with more edge. A gap
// with a lift point at either end is filled with motion, which the edge is then cut to give.
import ./cam { Cam }
import ./curve { Knot }
import ./roller { Spot }
import ./units { full_turn, whole_below, wrap }

pub data Sketch {
  // The radius at each degree that's in a gap between two points on the edge.
  edge: [F64?; full_turn],
  // Where the roller's center should go, for each of the other gaps.
  paths: List<List<Spot>>,
}

pub fn Sketch.of(cam: Cam) -> Sketch {
  ring = Ring.of(cam)
  var sketch = Sketch {
    edge: [if ring.marks.is_empty() { F64(cam.base) } else { none }; full_turn],
    paths: [],
  }

  for index in 0..ring.marks.size {
    if ring.is_on_edge(index) and ring.is_on_edge(index + 1) {
      sketch.add_edge(ring.edge_knot(index), ring.edge_knot(index + 1))
    } else {
      sketch.add_path(ring.path_knot(index, index + 1), ring.path_knot(index + 1, index))
    }
  }

  sketch
}

fn Sketch.add_edge(edit self, from: Knot, to: Knot) {
  for at in whole_below(from.angle) + 1..whole_below(to.angle) {
    @edge[wrap(at)] = curve.height_between(from, to, F64(at))
  }
}

fn Sketch.add_path(edit self, from: Knot, to: Knot) {
  var path: List<Spot> = [Spot { angle: from.angle, distance: from.height }]
  for step in roller.step_before(from.angle) + 1..=roller.step_before(to.angle) {
    angle = roller.angle_of_step(step)
    if angle < to.angle {
      path.push(Spot { angle, distance: curve.height_between(from, to, angle) })
    }
  }

  path.push(Spot { angle: to.angle, distance: to.height })
  @paths.push(path)
}

// A cam's points in order of angle, repeated for every turn, so that the gap across 0° is like any
// other.
type Ring { marks: List<Mark>, roller_radius: F64 }

// A lift point's radius is the one that a dwell at that lift would have.
type Mark { at: Int, radius: F64, is_on_edge: Bool }

fn Ring.of(cam: Cam) -> Ring {
  var marks = List<Mark>()
  for at, point in cam.points {
    match point {
      :measured(radius) | :edge(radius) =>
        marks.push(Mark { at, radius: F64(radius), is_on_edge: true })
      :lift(lift) => marks.push(Mark { at, radius: F64(cam.base + lift), is_on_edge: false })
      :free => {}
    }
  }

  Ring { marks, roller_radius: cam.roller_radius() }
}

fn Ring.is_on_edge(self, index: Int) -> Bool { @marks[index.floor_mod(@marks.size)].is_on_edge }

fn Ring.knot(self, index: Int) -> Knot {
  mark = @marks[index.floor_mod(@marks.size)]
  Knot { angle: F64(mark.at + index.floor_div(@marks.size) * full_turn), height: mark.radius }
}

// At the end of a stretch of edge, only that stretch sets the slope, so adjusting the motion next
// to it doesn't bend it.
fn Ring.edge_knot(self, index: Int) -> Knot {
  (before, here, after) = (@knot(index - 1), @knot(index), @knot(index + 1))
  slope = match (@is_on_edge(index - 1), @is_on_edge(index + 1)) {
    (true, false) => curve.secant(before, here)
    (false, true) => curve.secant(here, after)
    else => curve.slope_through(before, here, after)
  }

  Knot { ..here, slope }
}

// Returns the roller's center at a point, for the gap between that point and its neighbor.
fn Ring.path_knot(self, index: Int, neighbor: Int) -> Knot {
  if @is_on_edge(index) { return @handover(index, @above(neighbor)) }

  here = @above(index)
  before = if @is_on_edge(index - 1) { @handover(index - 1, here) } else { @above(index - 1) }
  after = if @is_on_edge(index + 1) { @handover(index + 1, here) } else { @above(index + 1) }
  Knot { ..here, slope: curve.slope_through(before, here, after) }
}

// Returns the center of a roller that sits squarely on top of a point.
fn Ring.above(self, index: Int) -> Knot {
  knot = @knot(index)
  Knot { ..knot, height: knot.height + @roller_radius }
}

// An edge that's steeper than this, in degrees, is a step and not a slope to carry on from.
const steepest_handover = 60.0

// Returns where the roller passes from a stretch of edge to the motion that leads to `target`. If
// it can, it carries on at the same speed from where it touches the last point, so that the join
// has no bump. If that's too low for the target, it starts from further round that point.
fn Ring.handover(self, index: Int, target: Knot) -> Knot {
  (end, top) = (@edge_knot(index), @above(index))
  toward = (target.angle - end.angle).sign()
  tilt = (end.slope.to_degrees() / end.height).atan()

  // From more than a third of its rise below the top of the point, a motion would have to level off
  // more sharply than the roller can get round that point. A fall mustn't start below its target.
  rise = target.height - top.height
  lowest = if rise > 0.0 { top.height - rise / 3.0 } else { target.height }
  is_over_the_top = rise <= 0.0 and end.slope * toward > 0.0
  if is_over_the_top or tilt.abs().to_degrees() > steepest_handover { return top }

  var start = @touching(end, tilt)
  if start.height < lowest {
    start = Knot { ..@touching(end, tilt.sign() * @tilt_at_height(end, lowest)), height: lowest }
  }

  has_room = (target.angle - start.angle) * toward >= 0.5
  if not has_room { return top }

  // Where the motion turns back, or stops, the roller leaves the edge at once.
  if start.slope * curve.secant(start, target) > 0.0 { start } else { Knot { ..start, slope: 0.0 } }
}

// Returns the center of a roller that touches a point where the edge has this tilt, in radians.
fn Ring.touching(self, point: Knot, tilt: F64) -> Knot {
  (outward, forward) = (point.height + @roller_radius * tilt.cos(), -@roller_radius * tilt.sin())
  (shift, height) = (forward.atan2(outward), outward.hypot(forward))
  Knot {
    angle: point.angle + shift.to_degrees(),
    height,
    slope: (height * (tilt + shift).tan()).to_radians(),
  }
}

// Returns the size of the tilt at which a roller that touches a point has its center at this
// height, by the law of cosines. Rounding can take the cosine just past 1.
fn Ring.tilt_at_height(self, point: Knot, height: F64) -> F64 {
  excess = height.powi(2) - point.height.powi(2) - @roller_radius.powi(2)
  min(excess / (2.0 * point.height * @roller_radius), 1.0).acos()
}
