// Joins up a cam's points. A gap between two points on the edge is filled with more edge. A gap
// with a lift point at either end is filled with motion, which the edge is then cut to give.
//
// Edge is drawn at the cam's angles, and motion at the chart's. They differ if the lever swings.
import ./cam { Cam }
import ./curve { Knot }
import ./follower { Follower }
import ./roller { Spot }
import ./units { full_turn, whole_below, wrap }

pub data Sketch {
  // The radius at each degree that's in a gap between two points on the edge.
  edge: [F64?; full_turn],
  // Where the roller's center should go on the chart, for each of the other gaps.
  paths: List<List<Spot>>,
}

pub fn Sketch.of(cam: Cam) -> Sketch {
  ring = Ring.of(cam)
  var sketch = Sketch {
    edge: [if ring.marks.is_empty() { F64(cam.base) } else { none }; full_turn],
    paths: [],
  }

  for index in 0..ring.marks.size {
    if ring.is_on_edge(index) and ring.is_on_edge(index + 1) {
      sketch.add_edge(ring.edge_knot(index), ring.edge_knot(index + 1))
    }
  }

  motion = ring.without_overrun_edge()
  for index in 0..motion.marks.size {
    if not (motion.is_on_edge(index) and motion.is_on_edge(index + 1)) {
      sketch.add_path(motion.path_knot(index, index + 1), motion.path_knot(index + 1, index))
    }
  }

  sketch
}

fn Sketch.add_edge(edit self, from: Knot, to: Knot) {
  for at in whole_below(from.angle) + 1..whole_below(to.angle) {
    @edge[wrap(at)] = curve.height_between(from, to, F64(at))
  }
}

fn Sketch.add_path(edit self, from: Knot, to: Knot) {
  var path: List<Spot> = [Spot { angle: from.angle, distance: from.height }]
  for step in roller.step_before(from.angle) + 1..=roller.step_before(to.angle) {
    angle = roller.angle_of_step(step)
    if angle < to.angle {
      path.push(Spot { angle, distance: curve.height_between(from, to, angle) })
    }
  }

  path.push(Spot { angle: to.angle, distance: to.height })
  @paths.push(path)
}

// A cam's points in order of angle, repeated for every turn, so that the gap across 0° is like any
// other.
type Ring { marks: List<Mark>, roller_radius: F64, follower: Follower }

type Mark { at: Int, radius: F64, is_on_edge: Bool }

fn Ring.of(cam: Cam) -> Ring {
  var marks = List<Mark>()
  for at, point in cam.points {
    radius = point.radius(cam.base) else continue
    marks.push(Mark { at, radius: F64(radius), is_on_edge: point is not :lift(_) })
  }

  Ring { marks, roller_radius: cam.roller_radius(), follower: Follower.of(cam) }
}

// A degree holds one point, so only the swing can bring two any closer than that on the chart.
fn is_clear_of(from: Knot, to: Knot, toward: F64) -> Bool {
  (to.angle - from.angle) * toward >= 1.0
}

// The swing can carry a lift point right past a short stretch of edge. Motion to that stretch would
// then overlap the motion beyond it, so the lift points on either side are joined instead.
fn Ring.without_overrun_edge(self) -> Ring {
  var is_kept = List.filled(@marks.size, true)
  for before in 0..@marks.size {
    if @is_on_edge(before) or not @is_on_edge(before + 1) { continue }

    var after = before + 1
    while @is_on_edge(after) { after += 1 }
    if @is_overrun(before + 1, after) or @is_overrun(after - 1, before) {
      for index in before + 1..after { is_kept[index % @marks.size] = false }
    }
  }

  var marks = List<Mark>()
  for index, mark in @marks {
    if is_kept[index] { marks.push(mark) }
  }

  Ring { ..self, marks }
}

// Returns whether a lift point is carried as far as a point on the edge, both on the chart and on
// the cam. If it's only on the chart, the edge holds the roller up whatever motion is drawn.
fn Ring.is_overrun(self, index: Int, lift_index: Int) -> Bool {
  (lift, toward) = (@above(lift_index), F64(lift_index - index).sign())
  not [@above(index), @level_with(index, lift)].any(from => is_clear_of(from, lift, toward))
}

fn Ring.is_on_edge(self, index: Int) -> Bool { @marks[index.floor_mod(@marks.size)].is_on_edge }

fn Ring.knot(self, index: Int) -> Knot {
  mark = @marks[index.floor_mod(@marks.size)]
  Knot { angle: F64(mark.at + index.floor_div(@marks.size) * full_turn), height: mark.radius }
}

// At the end of a stretch of edge, only that stretch sets the slope, so adjusting the motion next
// to it doesn't bend it.
fn Ring.edge_knot(self, index: Int) -> Knot {
  (before, here, after) = (@knot(index - 1), @knot(index), @knot(index + 1))
  slope = match (@is_on_edge(index - 1), @is_on_edge(index + 1)) {
    (true, false) => curve.secant(before, here)
    (false, true) => curve.secant(here, after)
    (true, true) => curve.slope_through(before, here, after)
    (false, false) => {
      charted = Knot { ..here, angle: @above(index).angle }
      is_between = is_clear_of(before, charted, 1.0) and is_clear_of(charted, after, 1.0)
      if is_between { curve.slope_through(before, charted, after) } else { 0.0 }
    }
  }

  Knot { ..here, slope }
}

// Returns the roller's center at a point, for the gap between that point and its neighbor.
fn Ring.path_knot(self, index: Int, neighbor: Int) -> Knot {
  if @is_on_edge(index) { return @handover(index, @above(neighbor)) }

  here = @above(index)
  Knot { ..here, slope: curve.slope_through(@beside(index, -1), here, @beside(index, 1)) }
}

// Returns where the motion through a lift point is heading, on one side of it.
fn Ring.beside(self, index: Int, way: Int) -> Knot {
  if not @is_on_edge(index + way) { return @above(index + way) }

  here = @above(index)
  start = @handover(index + way, here)
  if start.angle != here.angle { return start }

  // The lift point is over the surviving edge, so the motion there follows that edge's slope.
  rise = @edge_knot(index + way).slope * F64(way)
  Knot { angle: here.angle + F64(way), height: here.height + rise }
}

// Returns the center of a roller that sits squarely on top of a point.
fn Ring.above(self, index: Int) -> Knot {
  knot = @knot(index)
  center = Knot { ..knot, height: knot.height + @roller_radius }
  if @is_on_edge(index) { @on_chart(center) } else { center }
}

// Returns the center of a roller that's over a point on the edge, but as high as the target.
fn Ring.level_with(self, index: Int, target: Knot) -> Knot {
  @on_chart(Knot { angle: @knot(index).angle, height: target.height })
}

// Takes a center from the cam to the chart, apart from its slope.
fn Ring.on_chart(self, center: Knot) -> Knot {
  Knot { ..center, angle: center.angle - @follower.shift(center.height) }
}

// An edge that's steeper than this, in degrees, is a step and not a slope to carry on from.
const steepest_handover = 60.0

// Returns where the roller passes from a stretch of edge to the motion that leads to `target`.
fn Ring.handover(self, index: Int, target: Knot) -> Knot {
  (end, top) = (@edge_knot(index), @above(index))
  toward = (target.angle - end.angle).sign()
  if @run_on(end, top, target, toward) is some(start) { return start }
  if is_clear_of(top, target, toward) { return top }

  // The swing has carried the target back over the edge. The motion still has to cut all of the
  // gap, so it stays level until it's over the last point.
  level = @level_with(index, target)
  if is_clear_of(level, target, toward) { level } else { target }
}

// If it can, the motion carries on at the same speed from where the roller touches the last point,
// so that the join has no bump. If that's too low for the target, it starts from further round that
// point. Returns none if the join has to be a corner.
fn Ring.run_on(self, end: Knot, top: Knot, target: Knot, toward: F64) -> Knot? {
  tilt = (end.slope.to_degrees() / end.height).atan()

  // From more than a third of its rise below the top of the point, a motion would have to level off
  // more sharply than the roller can get round that point. A fall mustn't start below its target.
  rise = target.height - top.height
  deepest = max(top.height - rise / 3.0, @follower.innermost())
  lowest = if rise > 0.0 { deepest } else { target.height }
  is_over_the_top = rise <= 0.0 and end.slope * toward > 0.0
  if is_over_the_top or tilt.abs().to_degrees() > steepest_handover { return none }

  var start = @touching(end, tilt)
  if start.height < lowest {
    start = Knot { ..@touching(end, tilt.sign() * @tilt_at_height(end, lowest)), height: lowest }
  }

  // This is how far the shaft turns for each degree that the roller gets round the cam. It would
  // have to turn backward where the edge overhangs the roller's arc.
  pace = 1.0 - start.slope * @follower.lean(start.height)
  if pace <= 0.0 { return none }

  start = Knot { ..@on_chart(start), slope: start.slope / pace }
  has_room = (target.angle - start.angle) * toward >= 0.5
  if not has_room { return none }

  // Where the motion turns back, or stops, the roller leaves the edge at once.
  if start.slope * curve.secant(start, target) > 0.0 { start } else { Knot { ..start, slope: 0.0 } }
}

// Returns the center of a roller that touches a point where the edge has this tilt, in radians.
fn Ring.touching(self, point: Knot, tilt: F64) -> Knot {
  (outward, forward) = (point.height + @roller_radius * tilt.cos(), -@roller_radius * tilt.sin())
  (shift, height) = (forward.atan2(outward), outward.hypot(forward))
  Knot {
    angle: point.angle + shift.to_degrees(),
    height,
    slope: (height * (tilt + shift).tan()).to_radians(),
  }
}

// Returns the size of the tilt at which a roller that touches a point has its center at this
// height, by the law of cosines. Rounding can take the cosine just past 1.
fn Ring.tilt_at_height(self, point: Knot, height: F64) -> F64 {
  excess = height.powi(2) - point.height.powi(2) - @roller_radius.powi(2)
  min(excess / (2.0 * point.height * @roller_radius), 1.0).acos()
}
