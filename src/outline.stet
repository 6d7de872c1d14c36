// Works out a cam's whole edge from its points.
import ./cam { Cam }
import ./follower { Follower }
import ./roller { Spot }
import ./sketch { Sketch }
import ./units { Mm, full_turn, to_mm, wrap }

// A cut may dip a little below the smallest radius that a point can have.
pub type OutlineRadius = Mm where 0 < it <= 500

// The edge has a corner at each whole degree, and runs straight from one to the next. There's only
// one radius for 0° and 360°, so it can't fail to close, and it can't cross itself.
pub data Outline { radii: [OutlineRadius; full_turn] }

// The angle may be any number of turns ahead or behind.
pub fn Outline.radius(self, angle: Int) -> Mm { @radii[wrap(angle)] }

pub fn Outline.largest_radius(self) -> Mm { @radii.max() else panic("there are 360") }

// Returns the corners from 0° to 360°, so the last is the first again.
pub fn Outline.corners(self) -> List<Spot> {
  // It closes after exactly one turn, and visits each degree on the way.
  claim result.size == 361 and identical(result[360].distance, result[0].distance)
  claim every at in 0..=360 {
    identical(result[at], Spot { angle: F64(at), distance: F64(@radii[at % 360]) })
  }

  List.filled_by(full_turn + 1, at => Spot { angle: F64(at), distance: F64(@radius(at)) })
}

pub fn Outline.of(cam: Cam, sketch: Sketch) -> Outline {
  claim every at in 0..full_turn {
    if cam.points[at] is :measured(radius) | :edge(radius) { result.radii[at] == radius }
  }

  follower = Follower.of(cam)
  paths = sketch.paths.map(path => follower.path_on_cam(path))
  cut = roller.cut(paths, cam.roller_radius())
  var radii: [OutlineRadius; full_turn] = [1; full_turn]
  for at in 0..full_turn {
    radii[at] = match cam.points[at] {
      :measured(radius) | :edge(radius) => radius
      :free | :lift(_) => OutlineRadius.of(to_mm(sketch.edge[at] else cut[at]))
        else panic("a gap is filled with edge, or else the roller passes over it")
    }
  }

  Outline { radii }
}
