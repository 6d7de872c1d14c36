// The geometry of a roller that swings on a pivot. An angle "on the chart" is the cam's angle at
// the top, which is where the roller would be at zero lift.
import vectors { Vec2 }
import ./cam { Cam }
import ./roller { Line, Spot }
import ./units { full_turn }

// The way that the roller's center goes. `sense` is 1 if the pivot is clockwise of it, or else -1.
pub type Arc { pivot: F64, arm: F64, sense: F64, roller_radius: F64, zero_lift: F64 }

// A lever that slides has none.
pub fn Arc.of(cam: Cam) -> Arc? {
  arm = try cam.linkage.arm
  Arc {
    pivot: F64(arm.pivot),
    arm: F64(arm.length),
    sense: if cam.linkage.side is :right { 1.0 } else { -1.0 },
    roller_radius: cam.roller_radius(),
    zero_lift: F64(cam.base) + cam.roller_radius(),
  }
}

// Returns the angle between two sides of a triangle, by the law of cosines.
fn angle_between(a: F64, b: F64, opposite: F64) -> F64 {
  ((a * a + b * b - opposite * opposite) / (2.0 * a * b)).acos().to_degrees()
}

// Returns how many degrees clockwise the pivot is from a center at this distance from the shaft's.
fn Arc.to_pivot(self, distance: F64) -> F64 { @sense * angle_between(@pivot, distance, @arm) }

pub fn Arc.pivot_at(self, on_chart: F64) -> Spot {
  Spot { angle: on_chart + @to_pivot(@zero_lift), distance: @pivot }
}

// Returns where the roller's center is, as it swings in from outside and first meets the edge.
pub fn Arc.rest(self, edge: Line, on_chart: F64) -> Vec2<F64> {
  pivot = @pivot_at(on_chart).position()
  var center = Vec2.zero<F64>()
  for side in 0..full_turn {
    (start, end) = edge.side(side)
    roller.swing_against(start - pivot, end - pivot, @arm, @roller_radius, from_pivot => {
      // The other half of the circle would have the pivot on the wrong side.
      touching = pivot + from_pivot
      is_on_arc = touching.cross(pivot) * @sense > 0.0
      if is_on_arc and touching.length_squared() > center.length_squared() { center = touching }
    })
  }

  if center == Vec2.zero<F64>() { panic("a cam is within its lever's reach") }
  center
}
