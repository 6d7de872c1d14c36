// A cam together with both views of it. They're only ever made together, so they stay in step.
import ./cam { Cam }
import ./follower { Follower }
import ./outline { Outline }
import ./roller { Line }
import ./sketch { Sketch }
import ./units { Mm, full_turn, to_mm, whole_below, wrap }

// The roller counts as following if it comes within this many millimeters. That's measured square
// to the edge, since along a radius the outline's flat sides would set it off on any steep slope.
const tolerance = 0.02

pub type Profile { pub readonly cam: Cam, pub readonly outline: Outline, motion: Motion }
  // The outline goes exactly through every measured point.
  claim every at in 0..full_turn {
    if @cam.points[at] is :measured(radius) { @outline.radii[at] == radius }
  }

  // Neither view is ever out of date.
  claim @outline == Outline.of(@cam, Sketch.of(@cam))
  claim @motion == Motion.of(@cam, Sketch.of(@cam), @outline)

// What the lever does when its roller rides on an outline.
type Motion {
  lifts: [Mm; full_turn],
  missed_lifts: [Mm?; full_turn],
  // Whether the roller passes over this corner of the outline without touching it.
  is_bridged: [Bool; full_turn],
}

pub fn Profile.of(cam: Cam) -> Profile {
  claim result.cam == cam

  sketch = Sketch.of(cam)
  outline = Outline.of(cam, sketch)
  Profile { cam, outline, motion: Motion.of(cam, sketch, outline) }
}

fn Motion.of(cam: Cam, sketch: Sketch, outline: Outline) -> Motion {
  (follower, edge) = (Follower.of(cam), Line.through(outline.corners()))
  ride = follower.ride(edge, tolerance)
  var lifts = [Mm(0); full_turn], is_bridged = [false; full_turn]
  for at in 0..full_turn {
    lifts[at] = lift_at(cam, ride.distances[at])
    is_bridged[at] = not ride.is_reached[at]
  }

  var missed_lifts: [Mm?; full_turn] = [none; full_turn]
  for path in sketch.paths {
    for drawn in path {
      if drawn.angle != drawn.angle.floor() { continue }

      at = wrap(whole_below(drawn.angle))
      if not follower.rests_at(edge, drawn, ride.distances[at], tolerance) {
        missed_lifts[at] = lift_at(cam, drawn.distance)
      }
    }
  }

  Motion { lifts, missed_lifts, is_bridged }
}

fn lift_at(cam: Cam, center: F64) -> Mm { to_mm(center - cam.roller_radius()) - cam.base }

pub fn Profile.lift(self, angle: Int) -> Mm { @motion.lifts[wrap(angle)] }

// Returns how far the roller's center is from the shaft's.
pub fn Profile.center(self, angle: Int) -> F64 {
  F64(@cam.base + @lift(angle)) + @cam.roller_radius()
}

pub fn Profile.lowest_lift(self) -> Mm {
  claim every at in 0..full_turn { result <= @lift(at) }
  claim any at in 0..full_turn { result == @lift(at) }

  @motion.lifts.min() else panic("there are 360")
}

// Returns the lift that was drawn here, if the lever doesn't make it. Either the motion turns too
// sharply for the roller, or the roller is held up by edge that has to stay.
pub fn Profile.missed_lift(self, angle: Int) -> Mm? { @motion.missed_lifts[wrap(angle)] }

pub fn Profile.is_too_tight(self, angle: Int) -> Bool {
  @motion.is_bridged[wrap(angle)] or @missed_lift(angle) is not none
}
