// A cam together with both views of it. They're only ever made together, so they stay in step.
import ./cam { Cam }
import ./outline { Outline }
import ./roller
import ./sketch { Sketch }
import ./units { Mm, full_turn, to_mm, wrap }

pub type Profile {
  pub readonly cam: Cam,
  pub readonly outline: Outline,
  // What the lever does when its roller rides on `outline`.
  lifts: [Mm; full_turn],
}
  // The outline goes exactly through every measured point.
  claim every at in 0..full_turn {
    if @cam.points[at] is :measured(radius) { @outline.radii[at] == radius }
  }

pub fn Profile.of(cam: Cam) -> Profile {
  claim result.cam == cam

  outline = Outline.of(cam, Sketch.of(cam))
  path = roller.ride(outline.corners(), cam.roller_radius())
  var lifts = [Mm(0); full_turn]
  for at in 0..full_turn {
    lifts[at] = to_mm(path[at * roller.steps_per_degree].distance - cam.roller_radius()) - cam.base
  }

  Profile { cam, outline, lifts }
}

pub fn Profile.lift(self, angle: Int) -> Mm { @lifts[wrap(angle)] }
