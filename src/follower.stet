// A lever and its roller, as the geometry sees them. This is where the two kinds are told apart.
//
// An angle "on the chart" is the cam's angle at the top, which is where the roller would be at zero
// lift. A roller that slides stays there, and one that swings moves round the cam as it rises.
import ./cam { Cam }
import ./roller { Line, Ride, Spot }
import ./slide { Ray }
import ./swing { Arc }

pub type Follower = sliding(Ray) | swinging(Arc)

pub fn Follower.of(cam: Cam) -> Follower {
  if cam.linkage.arm is some(arm) { :swinging(Arc.of(cam, arm)) } else { :sliding(Ray.of(cam)) }
}

// Returns how many degrees clockwise of the top the roller's center is, when it's this far out.
pub fn Follower.shift(self, distance: F64) -> F64 {
  match self {
    :sliding(_) => 0.0
    :swinging(arc) => arc.shift(distance)
  }
}

// Returns how fast that shift grows, in degrees per millimeter.
pub fn Follower.lean(self, distance: F64) -> F64 {
  match self {
    :sliding(_) => 0.0
    :swinging(arc) => arc.lean(distance)
  }
}

// Returns the nearest that the roller's center may be asked to come to the shaft's.
pub fn Follower.innermost(self) -> F64 {
  match self {
    :sliding(_) => -F64.infinity()
    :swinging(arc) => arc.innermost
  }
}

// Takes the roller's center from the chart to the cam.
pub fn Follower.on_cam(self, center: Spot) -> Spot {
  match self {
    :sliding(_) => center
    :swinging(arc) => arc.on_cam(center)
  }
}

pub fn Follower.path_on_cam(self, path: [Spot]) -> List<Spot> {
  match self {
    :sliding(_) => copy path
    :swinging(arc) => arc.path_on_cam(path)
  }
}

// A corner counts as reached if the roller ever rests within `gap` of it.
pub fn Follower.ride(self, edge: Line, gap: F64) -> Ride {
  match self {
    :sliding(ray) => ray.ride(edge, gap)
    :swinging(arc) => arc.ride(edge, gap)
  }
}

// Returns whether the roller rests, to within `gap`, at a center that's drawn on a whole degree of
// the chart. `real` is how far out the ride has its center there.
pub fn Follower.rests_at(self, edge: Line, drawn: Spot, real: F64, gap: F64) -> Bool {
  match self {
    :sliding(ray) => ray.rests_at(edge, drawn, gap)
    :swinging(arc) => arc.rests_at(edge, drawn, real, gap)
  }
}

// Returns where the pivot is on the cam, at an angle of the chart. A lever that slides has none.
pub fn Follower.pivot_at(self, on_chart: F64) -> Spot? {
  match self {
    :sliding(_) => none
    :swinging(arc) => arc.pivot_at(on_chart)
  }
}

// Returns how many degrees the arm has swung out from zero lift, with its roller this far out.
pub fn Follower.swing(self, distance: F64) -> F64? {
  match self {
    :sliding(_) => none
    :swinging(arc) => arc.swing(distance)
  }
}
