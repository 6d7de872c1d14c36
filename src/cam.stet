// The points that the conservator has put on one cam, and the only ways to change them.
import ./linkage { Linkage, Reach, can_ride }
import ./units { Degree, Diameter, Lift, Mm, Radius, full_turn, wrap }

// What has been said about one whole degree of the cam.
pub type Point =
  | free              // nothing, so it follows from its neighbors
  | measured(Radius)  // taken from the surviving edge
  | edge(Radius)      // drawn on the cam
  | lift(Lift)        // drawn on the chart

// A lift point counts as the base radius plus its lift, which is the radius that a dwell at that
// lift would have, wherever the edge is then cut.
pub fn Point.radius(self, base: Radius) -> Mm? {
  match self {
    :free => none
    :measured(radius) | :edge(radius) => radius
    :lift(lift) => base + lift
  }
}

// The stretch runs up from `first` to `last`, through 0° if need be. Its first degree goes to `to`,
// and the rest follow it upward, or downward if the copy runs back.
pub data StretchCopy { first: Degree, last: Degree, to: Degree, is_back: Bool = false }

pub type Change =
  | place(Degree, Point)
  | slide(from: Degree, to: Degree)
  | unmark(Degree)  // turns a measured point into a drawn one
  | resize(base: Radius, roller: Diameter, linkage: Linkage)
  | copy_stretch(StretchCopy)

pub type Refusal =
  | measured
  | not_measured
  | no_point
  | taken
  | out_of_reach(Reach)
  | nothing_to_copy
  | copy_over_measured(Degree)

pub fn Refusal.message(self) -> Text {
  match self {
    :measured => "That point is measured, so it stays where it is."
    :not_measured => "That point isn't marked as measured."
    :no_point => "There's no point here."
    :taken => "Another point is in the way."
    :out_of_reach(reach) => reach.message()
    :nothing_to_copy => "That stretch has no points to copy."
    :copy_over_measured(_) => "That point is measured, and the copy would change it."
  }
}

pub type Cam {
  pub readonly points: [Point; full_turn],
  // The radius at which the lever's lift is zero.
  pub readonly base: Radius,
  pub readonly roller: Diameter,
  pub readonly linkage: Linkage,
}
  // The lever can ride the base radius and every point.
  claim can_ride(@linkage, @roller, @base)
  claim @points.all(point => is_in_range(point, @base, @roller, @linkage))

fn fits(point: Point, base: Radius, reach: Reach) -> Bool {
  radius = point.radius(base) else return true
  reach.has(radius)
}

pub fn Cam.new(base: Radius, roller: Diameter) -> Cam {
  Cam { points: [Point.free; full_turn], base, roller, linkage: Linkage {} }
}

pub fn Cam.reach(self) -> Reach { @linkage.reach(@roller) }

pub fn Cam.roller_radius(self) -> F64 { F64(@roller) / 2.0 }

// Only taking a point's mark off can change a measured point, and even that leaves it where it is.
pub spec fn keeps_measured(was: Cam, now: Cam, change: Change) -> Bool {
  every at in 0..full_turn {
    if was.points[at] is :measured(radius) {
      now.points[at] == if change == :unmark(at) { :edge(radius) } else { :measured(radius) }
    }
  }
}

// A cam as the claims see it.
pub spec data Drawing { points: List<Point>, base: Mm, roller: Mm, linkage: Linkage }

pub spec fn drawing(cam: Cam) -> Drawing {
  Drawing { points: cam.points, base: cam.base, roller: cam.roller, linkage: cam.linkage }
}

spec fn is_in_range(point: Point, base: Mm, roller: Mm, linkage: Linkage) -> Bool {
  match point {
    :free => true
    :measured(radius) | :edge(radius) => can_ride(linkage, roller, radius)
    :lift(lift) => can_ride(linkage, roller, base + lift)
  }
}

// Returns what a change makes of a drawing, or none if it has to be refused.
pub spec fn after(was: Drawing, change: Change) -> Drawing? {
  points = was.points
  if points.size != full_turn { return none }

  match change {
    :place(at, point) => {
      is_disturbed = points[at] is :measured(_) and point != points[at]
      if is_disturbed or not is_in_range(point, was.base, was.roller, was.linkage) { return none }
      Drawing { ..was, points: points.with_item_at(at, point) }
    }
    :slide(from, to) => {
      if not (points[from] is :edge(_) | :lift(_) and points[to] is :free) { return none }
      Drawing { ..was, points: points.with_item_at(from, :free).with_item_at(to, points[from]) }
    }
    :unmark(at) => {
      :measured(radius) = points[at] else return none
      Drawing { ..was, points: points.with_item_at(at, :edge(radius)) }
    }
    :resize(base, roller, linkage) => {
      if not can_ride(linkage, roller, base) { return none }
      if not points.all(point => is_in_range(point, base, roller, linkage)) { return none }
      Drawing { points, base, roller, linkage }
    }
    :copy_stretch(stretch) => {
      if not can_copy(points, was.base, stretch) { return none }
      Drawing {
        ..was,
        points: List.filled_by(full_turn, at => after_copy(points, was.base, stretch, at)),
      }
    }
  }
}

// Returns whether a degree is passed in going up from `first` to `last`.
spec fn is_between(first: Int, at: Int, last: Int) -> Bool {
  if first <= last { first <= at <= last } else { at >= first or at <= last }
}

// Returns how far a degree is from the start of the copy, in the way that the copy runs.
spec fn steps_to(stretch: StretchCopy, at: Int) -> Int {
  (if stretch.is_back { stretch.to - at } else { at - stretch.to }).floor_mod(full_turn)
}

// Returns the degree that's copied to this one, or none if the copy doesn't go here.
spec fn source(stretch: StretchCopy, at: Int) -> Int? {
  from = (stretch.first + steps_to(stretch, at)).floor_mod(full_turn)
  if is_between(stretch.first, from, stretch.last) { from } else { none }
}

spec fn after_copy(points: [Point], base: Mm, stretch: StretchCopy, at: Int) -> Point {
  from = source(stretch, at) else return points[at]
  match points[from] {
    :measured(radius) | :edge(radius) if points[at] == :measured(radius) => points[at]
    :measured(radius) | :edge(radius) => :edge(radius)
    :lift(lift) if points[at] is :measured(radius) and radius == base + lift => points[at]
    :lift(lift) => :lift(lift)
    :free => :free
  }
}

// There has to be a point to copy, and no measured point may change.
spec fn can_copy(points: [Point], base: Mm, stretch: StretchCopy) -> Bool {
  (any at in 0..full_turn {
    is_between(stretch.first, at, stretch.last) and points[at] is not :free
  })
    and every at in 0..full_turn {
      if points[at] is :measured(_) { after_copy(points, base, stretch, at) == points[at] }
    }
}

pub fn Cam.apply(edit self, change: Change) {
  claim keeps_measured(old self, self, change)
  claim after(drawing(old self), change) == if succeeds { drawing(self) } else { none }
  claim if fails { self == old self }

  // A copy changes nothing beyond the ends of where it goes, and never passes for a measurement.
  claim if change is :copy_stretch(StretchCopy { first, last, to, is_back }) {
    (low, high) = if is_back {
      (wrap(to + first - last), to)
    } else {
      (to, wrap(to + last - first))
    }

    every at in 0..full_turn {
      if not is_between(low, at, high) or @points[at] is :measured(_) {
        @points[at] == (old @points)[at]
      }
    }
  }

  match change {
    :place(at, point) => {
      if @points[at] is :measured(_) and point != @points[at] { fail Refusal.measured }
      if not fits(point, @base, @reach()) { fail Refusal.out_of_reach(@reach()) }
      @points[at] = point
    }
    :slide(from, to) => {
      if @points[from] is :measured(_) { fail Refusal.measured }
      if @points[from] is :free { fail Refusal.no_point }
      if @points[to] is not :free { fail Refusal.taken }
      (@points[from], @points[to]) = (:free, @points[from])
    }
    :unmark(at) => {
      :measured(radius) = @points[at] else fail Refusal.not_measured
      @points[at] = :edge(radius)
    }
    :resize(base, roller, linkage) => {
      reach = linkage.reach(roller)
      if not (reach.has(base) and @points.all(point => fits(point, base, reach))) {
        fail Refusal.out_of_reach(reach)
      }

      (@base, @roller, @linkage) = (base, roller, linkage)
    }
    :copy_stretch(stretch) => @points = with_copy(@points, @base, stretch)
  }
}

// Returns the points with the copy made. It reads only `was`, so the two stretches may overlap.
fn with_copy(was: [Point; full_turn], base: Radius, stretch: StretchCopy) -> [Point; full_turn] {
  claim succeeds == can_copy(was, base, stretch)
  claim if succeeds {
    every at in 0..full_turn { result[at] == after_copy(was, base, stretch, at) }
  }

  degrees = wrap(stretch.last - stretch.first) + 1
  copies = List.filled_by(degrees, step => without_mark(was[wrap(stretch.first + step)]))
  prove every at in 0..full_turn {
    if is_between(stretch.first, at, stretch.last) {
      copies[(at - stretch.first).floor_mod(full_turn)] == without_mark(was[at])
    }
  }

  if copies.all(point => point is :free) { fail Refusal.nothing_to_copy }

  var points = was
  for step, point in copies {
    invariant every at in 0..full_turn {
      points[at]
        == if steps_to(stretch, at) < step { after_copy(was, base, stretch, at) } else { was[at] }
    }

    invariant every at in 0..full_turn {
      if was[at] is :measured(_) { points[at] == was[at] }
    }

    at = wrap(if stretch.is_back { stretch.to - step } else { stretch.to + step })

    // A measured point that agrees with its copy stays, as where a rise is mirrored about its peak.
    if was[at] is :measured(radius) {
      if point.radius(base) != radius { fail Refusal.copy_over_measured(at) }
    } else {
      points[at] = point
    }
  }

  points
}

fn without_mark(point: Point) -> Point {
  if point is :measured(radius) { :edge(radius) } else { point }
}
