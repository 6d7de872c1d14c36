// The geometry of a roller that swings on a pivot. An angle "on the chart" is the cam's angle at
// the top, which is where the roller would be at zero lift.
import arrays
import vectors { Vec2 }
import ./cam { Cam }
import ./roller { Line, Spot }
import ./units { full_turn, wrap }

// The way that the roller's center goes. `sense` is 1 if the pivot is clockwise of it, or else -1.
pub type Arc { pivot: F64, arm: F64, sense: F64, roller_radius: F64, zero_lift: F64 }

// A lever that slides has none.
pub fn Arc.of(cam: Cam) -> Arc? {
  arm = try cam.linkage.arm
  Arc {
    pivot: F64(arm.pivot),
    arm: F64(arm.length),
    sense: if cam.linkage.side is :right { 1.0 } else { -1.0 },
    roller_radius: cam.roller_radius(),
    zero_lift: F64(cam.base) + cam.roller_radius(),
  }
}

// Returns the angle between two sides of a triangle, by the law of cosines.
fn angle_between(a: F64, b: F64, opposite: F64) -> F64 {
  ((a * a + b * b - opposite * opposite) / (2.0 * a * b)).acos().to_degrees()
}

// Returns how many degrees clockwise the pivot is from a center at this distance from the shaft's.
fn Arc.to_pivot(self, distance: F64) -> F64 { @sense * angle_between(@pivot, distance, @arm) }

pub fn Arc.pivot_at(self, on_chart: F64) -> Spot {
  Spot { angle: on_chart + @to_pivot(@zero_lift), distance: @pivot }
}

// Where the roller comes to rest. It touches the side of the outline that starts at the degree
// `side`, or else the corner at that side's end.
pub data Rest { on_chart: F64, center: Vec2<F64>, side: Int }

// Swings the roller in from outside, until it meets one of the sides from `first` to `last`.
fn Arc.rest(self, edge: Line, on_chart: F64, first: Int, last: Int) -> Rest {
  pivot = @pivot_at(on_chart).position()
  var rest = Rest { on_chart, center: Vec2.zero(), side: first }
  for side in first..=last {
    (start, end) = edge.side(side)
    roller.swing_against(start - pivot, end - pivot, @arm, @roller_radius, from_pivot => {
      // The other half of the circle would have the pivot on the wrong side.
      center = pivot + from_pivot
      is_on_arc = center.cross(pivot) * @sense > 0.0
      if is_on_arc and center.length_squared() > rest.center.length_squared() {
        rest = Rest { on_chart, center, side }
      }
    })
  }

  if rest.center == Vec2.zero() { panic("a cam is within its lever's reach") }
  rest
}

// Returns where the roller rests at each whole degree of the chart.
pub fn Arc.ride(self, edge: Line) -> [Rest; full_turn] {
  arrays.filled_by(at => @rest(edge, F64(at), 0, full_turn - 1))
}

// Returns whether the roller ever rests within `gap` of each corner. It may miss one in a hollow,
// or jump over one that's behind a step.
pub fn Arc.reached(self, edge: Line, rests: [Rest; full_turn], gap: F64) -> [Bool; full_turn] {
  var is_reached = [false; full_turn]
  for at, from in rests {
    next = rests[wrap(at + 1)]
    to = Rest { ..next, on_chart: F64(at + 1), side: from.side + wrap(next.side - from.side) }
    @close_in(edge, from, to, gap, edit is_reached)
  }

  is_reached
}

// Two angles that are this many degrees apart count as one.
const instant = 1e-11

// The place that the roller touches only ever moves forward along the edge, and the roller is
// nearest to a corner as that place passes it. So this closes in on that instant from both sides.
fn Arc.close_in(
  self,
  edge: Line,
  from: Rest,
  to: Rest,
  gap: F64,
  edit is_reached: [Bool; full_turn],
) {
  var is_settled = true
  for at in from.side + 1..=to.side {
    corner = edge.side(at).0
    nearest = min((from.center - corner).length(), (to.center - corner).length())
    if nearest <= @roller_radius + gap { is_reached[wrap(at)] = true }
    if not is_reached[wrap(at)] { is_settled = false }
  }

  if is_settled or to.on_chart - from.on_chart < instant { return }

  // The corner at the start of `from.side` is tried with the side before it.
  middle = @rest(edge, (from.on_chart + to.on_chart) / 2.0, from.side - 1, to.side)
  @close_in(edge, from, middle, gap, edit is_reached)
  @close_in(edge, middle, to, gap, edit is_reached)
}
