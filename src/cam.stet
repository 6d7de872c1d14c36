// The points that the conservator has put on one cam, and the only ways to change them.
import ./units { Degree, Diameter, Radius, full_turn }

// What has been said about one whole degree of the cam.
pub type Point =
  | free              // nothing, so it follows from its neighbors
  | measured(Radius)  // taken from the surviving edge
  | edge(Radius)      // drawn on the cam

pub type Change =
  | place(Degree, Point)
  | unmark(Degree)  // turns a measured point into a drawn one
  | resize(base: Radius, roller: Diameter)

pub table Refusal | message: Str {
  measured        | "That point is measured, so it stays where it is."
  not_measured    | "That point isn't marked as measured."
}

pub type Cam {
  pub readonly points: [Point; full_turn],
  // The radius at which the lever's lift is zero.
  pub readonly base: Radius,
  pub readonly roller: Diameter,
}

pub fn Cam.new(base: Radius, roller: Diameter) -> Cam {
  Cam { points: [Point.free; full_turn], base, roller }
}

pub fn Cam.roller_radius(self) -> F64 { F64(@roller) / 2.0 }

// Only taking a point's mark off can change a measured point, and even that leaves it where it is.
pub spec fn keeps_measured(was: Cam, now: Cam, change: Change) -> Bool {
  every at in 0..full_turn {
    if was.points[at] is :measured(radius) {
      now.points[at] == if change == :unmark(at) { :edge(radius) } else { :measured(radius) }
    }
  }
}

pub fn Cam.apply(edit self, change: Change) {
  claim keeps_measured(old self, self, change)
  claim if fails { self == old self }
  claim if change is :place(at, :measured(radius)) and (old @points)[at] is not :measured(_) {
    succeeds and @points[at] == :measured(radius)
  }

  match change {
    :place(at, point) => {
      if @points[at] is :measured(_) { fail Refusal.measured }
      @points[at] = point
    }
    :unmark(at) => {
      :measured(radius) = @points[at] else fail Refusal.not_measured
      @points[at] = :edge(radius)
    }
    :resize(base, roller) => (@base, @roller) = (base, roller)
  }
}
