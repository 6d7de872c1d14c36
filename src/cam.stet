// The points that the conservator has put on one cam, and the only ways to change them.
import ./linkage { Linkage, Reach, can_ride }
import ./units { Degree, Diameter, Lift, Mm, Radius, full_turn }

// What has been said about one whole degree of the cam.
pub type Point =
  | free              // nothing, so it follows from its neighbors
  | measured(Radius)  // taken from the surviving edge
  | edge(Radius)      // drawn on the cam
  | lift(Lift)        // drawn on the chart

pub type Change =
  | place(Degree, Point)
  | slide(from: Degree, to: Degree)
  | unmark(Degree)  // turns a measured point into a drawn one
  | resize(base: Radius, roller: Diameter, linkage: Linkage)

pub type Refusal = measured | not_measured | no_point | taken | out_of_range | out_of_reach(Reach)

pub fn Refusal.message(self) -> Text {
  match self {
    :measured => "That point is measured, so it stays where it is."
    :not_measured => "That point isn't marked as measured."
    :no_point => "There's no point here."
    :taken => "Another point is in the way."
    :out_of_range => "That would need a radius outside 1 to 500 mm."
    :out_of_reach(reach) => reach.message()
  }
}

// Returns the reason for refusing a radius that this lever can't ride.
pub fn cant_ride(linkage: Linkage, roller: Diameter) -> Refusal {
  if linkage.arm is none { :out_of_range } else { :out_of_reach(linkage.reach(roller)) }
}

pub type Cam {
  pub readonly points: [Point; full_turn],
  // The radius at which the lever's lift is zero.
  pub readonly base: Radius,
  pub readonly roller: Diameter,
  pub readonly linkage: Linkage,
}
  // The lever can ride the base radius and every point.
  claim can_ride(@linkage, @roller, @base)
  claim @points.all(point => is_in_range(point, @base, @roller, @linkage))

fn fits(point: Point, base: Radius, reach: Reach) -> Bool {
  match point {
    :free => true
    :measured(radius) | :edge(radius) => reach.has(radius)
    :lift(lift) => reach.has(base + lift)
  }
}

pub fn Cam.new(base: Radius, roller: Diameter) -> Cam {
  Cam { points: [Point.free; full_turn], base, roller, linkage: Linkage {} }
}

pub fn Cam.reach(self) -> Reach { @linkage.reach(@roller) }

pub fn Cam.roller_radius(self) -> F64 { F64(@roller) / 2.0 }

// Only taking a point's mark off can change a measured point, and even that leaves it where it is.
pub spec fn keeps_measured(was: Cam, now: Cam, change: Change) -> Bool {
  every at in 0..full_turn {
    if was.points[at] is :measured(radius) {
      now.points[at] == if change == :unmark(at) { :edge(radius) } else { :measured(radius) }
    }
  }
}

// A cam as the claims see it.
pub spec data Drawing { points: List<Point>, base: Mm, roller: Mm, linkage: Linkage }

pub spec fn drawing(cam: Cam) -> Drawing {
  Drawing { points: cam.points, base: cam.base, roller: cam.roller, linkage: cam.linkage }
}

spec fn is_in_range(point: Point, base: Mm, roller: Mm, linkage: Linkage) -> Bool {
  match point {
    :free => true
    :measured(radius) | :edge(radius) => can_ride(linkage, roller, radius)
    :lift(lift) => can_ride(linkage, roller, base + lift)
  }
}

// Returns what a change makes of a drawing, or none if it has to be refused.
pub spec fn after(was: Drawing, change: Change) -> Drawing? {
  points = was.points
  if points.size != full_turn { return none }

  match change {
    :place(at, point) => {
      is_disturbed = points[at] is :measured(_) and point != points[at]
      if is_disturbed or not is_in_range(point, was.base, was.roller, was.linkage) { return none }
      Drawing { ..was, points: points.with_item_at(at, point) }
    }
    :slide(from, to) => {
      if not (points[from] is :edge(_) | :lift(_) and points[to] is :free) { return none }
      Drawing { ..was, points: points.with_item_at(from, :free).with_item_at(to, points[from]) }
    }
    :unmark(at) => {
      :measured(radius) = points[at] else return none
      Drawing { ..was, points: points.with_item_at(at, :edge(radius)) }
    }
    :resize(base, roller, linkage) => {
      if not can_ride(linkage, roller, base) { return none }
      if not points.all(point => is_in_range(point, base, roller, linkage)) { return none }
      Drawing { points, base, roller, linkage }
    }
  }
}

pub fn Cam.apply(edit self, change: Change) {
  claim keeps_measured(old self, self, change)
  claim after(drawing(old self), change) == if succeeds { drawing(self) } else { none }
  claim if fails { self == old self }
  claim if change is :place(at, :measured(radius)) and (old @points)[at] is not :measured(_) {
    if can_ride(@linkage, @roller, radius) { succeeds and @points[at] == :measured(radius) }
  }

  // Saying again what's already there disturbs nothing, so it's never refused.
  claim if change is :place(at, point) and (old @points)[at] == point { succeeds }

  match change {
    :place(at, point) => {
      if @points[at] is :measured(_) and point != @points[at] { fail Refusal.measured }
      if not fits(point, @base, @reach()) { fail cant_ride(@linkage, @roller) }
      @points[at] = point
    }
    :slide(from, to) => {
      if @points[from] is :measured(_) { fail Refusal.measured }
      if @points[from] is :free { fail Refusal.no_point }
      if @points[to] is not :free { fail Refusal.taken }
      (@points[from], @points[to]) = (:free, @points[from])
    }
    :unmark(at) => {
      :measured(radius) = @points[at] else fail Refusal.not_measured
      @points[at] = :edge(radius)
    }
    :resize(base, roller, linkage) => {
      reach = linkage.reach(roller)
      if not (reach.has(base) and @points.all(point => fits(point, base, reach))) {
        fail cant_ride(linkage, roller)
      }

      (@base, @roller, @linkage) = (base, roller, linkage)
    }
  }
}
