// The points that the conservator has put on one cam, and the only ways to change them.
import ./units { Degree, Diameter, Lift, Mm, Radius, full_turn }

// What has been said about one whole degree of the cam.
pub type Point =
  | free              // nothing, so it follows from its neighbors
  | measured(Radius)  // taken from the surviving edge
  | edge(Radius)      // drawn on the cam
  | lift(Lift)        // drawn on the chart

pub type Change =
  | place(Degree, Point)
  | slide(from: Degree, to: Degree)
  | unmark(Degree)  // turns a measured point into a drawn one
  | resize(base: Radius, roller: Diameter)

pub table Refusal | message: Str {
  measured        | "That point is measured, so it stays where it is."
  not_measured    | "That point isn't marked as measured."
  no_point        | "There's no point here."
  taken           | "Another point is in the way."
  out_of_range    | "That would need a radius outside 1 to 500 mm."
}

pub type Cam {
  pub readonly points: [Point; full_turn],
  // The radius at which the lever's lift is zero.
  pub readonly base: Radius,
  pub readonly roller: Diameter,
}
  claim @points.all(point => fits(point, @base))

fn fits(point: Point, base: Radius) -> Bool {
  :lift(lift) = point else return true
  Radius.of(base + lift) is not none
}

pub fn Cam.new(base: Radius, roller: Diameter) -> Cam {
  Cam { points: [Point.free; full_turn], base, roller }
}

pub fn Cam.roller_radius(self) -> F64 { F64(@roller) / 2.0 }

// Only taking a point's mark off can change a measured point, and even that leaves it where it is.
pub spec fn keeps_measured(was: Cam, now: Cam, change: Change) -> Bool {
  every at in 0..full_turn {
    if was.points[at] is :measured(radius) {
      now.points[at] == if change == :unmark(at) { :edge(radius) } else { :measured(radius) }
    }
  }
}

// A cam as the claims see it.
pub spec data Drawing { points: List<Point>, base: Mm, roller: Mm }

pub spec fn drawing(cam: Cam) -> Drawing {
  Drawing { points: cam.points, base: cam.base, roller: cam.roller }
}

spec fn is_in_range(point: Point, base: Mm) -> Bool {
  if point is :lift(lift) { 1 <= base + lift <= 500 } else { true }
}

// Returns what a change makes of a drawing, or none if it has to be refused.
pub spec fn after(was: Drawing, change: Change) -> Drawing? {
  points = was.points
  if points.size != full_turn { return none }

  match change {
    :place(at, point) => {
      is_disturbed = points[at] is :measured(_) and point != points[at]
      if is_disturbed or not is_in_range(point, was.base) { return none }
      Drawing { ..was, points: points.with_item_at(at, point) }
    }
    :slide(from, to) => {
      if not (points[from] is :edge(_) | :lift(_) and points[to] is :free) { return none }
      Drawing { ..was, points: points.with_item_at(from, :free).with_item_at(to, points[from]) }
    }
    :unmark(at) => {
      :measured(radius) = points[at] else return none
      Drawing { ..was, points: points.with_item_at(at, :edge(radius)) }
    }
    :resize(base, roller) => {
      if not points.all(point => is_in_range(point, base)) { return none }
      Drawing { points, base, roller }
    }
  }
}

pub fn Cam.apply(edit self, change: Change) {
  claim keeps_measured(old self, self, change)
  claim after(drawing(old self), change) == if succeeds { drawing(self) } else { none }
  claim if fails { self == old self }
  claim if change is :place(at, :measured(radius)) and (old @points)[at] is not :measured(_) {
    succeeds and @points[at] == :measured(radius)
  }

  // Saying again what's already there disturbs nothing, so it's never refused.
  claim if change is :place(at, point) and (old @points)[at] == point { succeeds }

  match change {
    :place(at, point) => {
      if @points[at] is :measured(_) and point != @points[at] { fail Refusal.measured }
      if not fits(point, @base) { fail Refusal.out_of_range }
      @points[at] = point
    }
    :slide(from, to) => {
      if @points[from] is :measured(_) { fail Refusal.measured }
      if @points[from] is :free { fail Refusal.no_point }
      if @points[to] is not :free { fail Refusal.taken }
      (@points[from], @points[to]) = (:free, @points[from])
    }
    :unmark(at) => {
      :measured(radius) = @points[at] else fail Refusal.not_measured
      @points[at] = :edge(radius)
    }
    :resize(base, roller) => {
      if not @points.all(point => fits(point, base)) { fail Refusal.out_of_range }
      (@base, @roller) = (base, roller)
    }
  }
}
