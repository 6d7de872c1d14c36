// The geometry of a roller that swings on a pivot. follower.stet says what the public methods mean.
import vectors { Vec2 }
import ./cam { Cam }
import ./linkage { Arm }
import ./roller { Line, Ride, Spot }
import ./units { full_turn, whole_below, wrap }

// The way that the roller's center goes. `sense` is 1 if the pivot is clockwise of it, or else -1.
pub type Arc {
  pivot: F64,
  arm: F64,
  sense: F64,
  roller_radius: F64,
  zero_lift: F64,
  pub readonly innermost: F64,
}

pub fn Arc.of(cam: Cam, arm: Arm) -> Arc {
  Arc {
    pivot: F64(arm.pivot),
    arm: F64(arm.length),
    sense: if cam.linkage.side is :right { 1.0 } else { -1.0 },
    roller_radius: cam.roller_radius(),
    zero_lift: F64(cam.base) + cam.roller_radius(),
    innermost: F64(cam.reach().least) + cam.roller_radius(),
  }
}

// Returns the angle between two sides of a triangle, by the law of cosines.
fn angle_between(a: F64, b: F64, opposite: F64) -> F64 {
  ((a * a + b * b - opposite * opposite) / (2.0 * a * b)).acos().to_degrees()
}

// Returns how many degrees clockwise the pivot is from a center at this distance from the shaft's.
fn Arc.to_pivot(self, distance: F64) -> F64 { @sense * angle_between(@pivot, distance, @arm) }

// Returns the angle at the pivot between the shaft's center and the roller's.
fn Arc.at_pivot(self, distance: F64) -> F64 { angle_between(@pivot, @arm, distance) }

pub fn Arc.swing(self, distance: F64) -> F64 { @at_pivot(distance) - @at_pivot(@zero_lift) }

pub fn Arc.pivot_at(self, on_chart: F64) -> Spot {
  Spot { angle: on_chart + @to_pivot(@zero_lift), distance: @pivot }
}

pub fn Arc.shift(self, distance: F64) -> F64 { @to_pivot(@zero_lift) - @to_pivot(distance) }

pub fn Arc.lean(self, distance: F64) -> F64 {
  change = (distance.powi(2) + @arm.powi(2) - @pivot.powi(2)) / (2.0 * @pivot * distance.powi(2))
  (change / @to_pivot(distance).to_radians().sin()).to_degrees()
}

pub fn Arc.on_cam(self, center: Spot) -> Spot {
  Spot { ..center, angle: center.angle + @shift(center.distance) }
}

// On the cam, the path may double back.
pub fn Arc.path_on_cam(self, path: [Spot]) -> List<Spot> {
  var spots: List<Spot> = [@on_cam(path[0])]
  for index in 1..path.size { @add_step(edit spots, path[index - 1], path[index]) }
  spots
}

// A sudden rise swings a long way round the cam, and one straight step would cut across its arc.
fn Arc.add_step(self, edit spots: List<Spot>, from: Spot, to: Spot) {
  end = @on_cam(to)
  if (end.angle - spots[spots.size - 1].angle).abs() <= 1.0 { return spots.push(end) }

  middle = Spot {
    angle: (from.angle + to.angle) / 2.0,
    distance: (from.distance + to.distance) / 2.0,
  }

  @add_step(edit spots, from, middle)
  @add_step(edit spots, middle, to)
}

// Where the roller comes to rest. It touches the side of the outline that starts at the degree
// `side`, or else the corner at that side's end.
data Rest { on_chart: F64, center: Vec2<F64>, side: Int }

// Swings the roller in from outside, until it meets one of the sides from `first` to `last`.
fn Arc.rest(self, edge: Line, on_chart: F64, first: Int, last: Int) -> Rest {
  pivot = @pivot_at(on_chart).position()
  var rest = Rest { on_chart, center: Vec2.zero(), side: first }
  for side in first..=last {
    (start, end) = (edge.corner(side), edge.corner(side + 1))
    roller.touch_from_orbit(start - pivot, end - pivot, @arm, @roller_radius, from_pivot => {
      // The other half of the circle would have the pivot on the wrong side.
      center = pivot + from_pivot
      is_on_arc = center.cross(pivot) * @sense > 0.0
      if is_on_arc and center.length_squared() > rest.center.length_squared() {
        rest = Rest { on_chart, center, side }
      }
    })
  }

  if rest.center == Vec2.zero() { panic("a cam is within its lever's reach") }
  rest
}

// The roller may miss a corner that's in a hollow, or jump over one that's behind a step.
pub fn Arc.ride(self, edge: Line, gap: F64) -> Ride {
  rests = List.filled_by(full_turn, at => @rest(edge, F64(at), 0, full_turn - 1))
  var ride = Ride {}
  for at, from in rests {
    ride.distances[at] = from.center.length()
    next = rests[wrap(at + 1)]
    to = Rest { ..next, on_chart: F64(at + 1), side: from.side + wrap(next.side - from.side) }
    @close_in(edge, from, to, gap, edit ride.is_reached)
  }

  ride
}

// A center in a pocket may fit the edge, though the roller is stopped on its way there. So the
// roller has to be within `gap` of resting at every step, from there to where it really is.
pub fn Arc.rests_at(self, edge: Line, drawn: Spot, real: F64, gap: F64) -> Bool {
  (from, to) = (@at_pivot(drawn.distance).to_radians(), @at_pivot(real).to_radians())
  steps = whole_below((to - from).abs() * @arm / gap) + 1
  for step in 0..steps {
    cos = (from + (to - from) * F64(step) / F64(steps)).cos()
    distance = (@pivot.powi(2) + @arm.powi(2) - 2.0 * @pivot * @arm * cos).sqrt()
    center = @on_cam(Spot { ..drawn, distance })
    if not edge.distance_to(center).is_near(@roller_radius, gap) { return false }
  }

  true
}

// Two angles that are this many degrees apart count as one.
const instant = 1e-11

// The place that the roller touches only ever moves forward along the edge, and the roller is
// nearest to a corner as that place passes it. So this closes in on that instant from both sides.
fn Arc.close_in(
  self,
  edge: Line,
  from: Rest,
  to: Rest,
  gap: F64,
  edit is_reached: [Bool; full_turn],
) {
  var is_settled = true
  for at in from.side + 1..=to.side {
    corner = edge.corner(at)
    nearest = min((from.center - corner).length(), (to.center - corner).length())
    if nearest <= @roller_radius + gap { is_reached[wrap(at)] = true }
    if not is_reached[wrap(at)] { is_settled = false }
  }

  if is_settled or to.on_chart - from.on_chart < instant { return }

  // The corner at the start of `from.side` is tried with the side before it.
  middle = @rest(edge, (from.on_chart + to.on_chart) / 2.0, from.side - 1, to.side)
  @close_in(edge, from, middle, gap, edit is_reached)
  @close_in(edge, middle, to, gap, edit is_reached)
}
