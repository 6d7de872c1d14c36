// How a lever carries its roller, and which radii that lets it ride.
import ./units { Diameter, Mm, brief }

pub type Length = Mm where 1 <= it <= 2000

// `pivot` is the pivot's distance from the shaft's center, and `length` its distance from the
// roller's.
pub data Arm { pivot: Length, length: Length }

pub type PivotSide = left | right

// A lever with no arm slides. It keeps its side, for when it's given an arm again.
pub data Linkage { arm: Arm? = none, side: PivotSide = :right }

// The radii from `least` to `most`, of which there may be none. For a lever that slides they're
// just the limits on any radius, so the lever isn't blamed for them.
pub data Reach { least: Mm, most: Mm, is_sliding: Bool = false }

pub fn Reach.has(self, radius: Mm) -> Bool { @least <= radius <= @most }

// The roller's distances are doubled, since its radius may end in half a thousandth.
pub spec fn can_ride(linkage: Linkage, roller: Mm, radius: Mm) -> Bool {
  1 <= radius <= 500
    and if linkage.arm is some(arm) {
      radius * 2 + roller - 2 >= (arm.pivot - arm.length).abs() * 2
        and radius * 2 + roller + 2 <= (arm.pivot + arm.length) * 2
        and arm.pivot >= radius + 1
    } else {
      true
    }
}

pub fn Linkage.reach(self, roller: Diameter) -> Reach {
  claim every radius: Mm { result.has(radius) == can_ride(self, roller, radius) }

  arm = @arm else return Reach { least: 1, most: 500, is_sliding: true }
  innermost = (arm.pivot - arm.length).abs() - roller.div(2, :floor)
  outermost = min(arm.pivot + arm.length - roller.div(2, :ceiling), arm.pivot)
  Reach { least: max(innermost + 1, 1), most: min(outermost - 1, 500) }
}

// Says why a radius outside this reach is refused.
pub fn Reach.message(self) -> Text {
  if @is_sliding { return "That would need a radius outside 1 to 500 mm." }
  if @least > @most {
    return "With that pivot, arm and roller, the lever can't ride any radius."
  }

  "That's out of reach. The lever could ride radii from {brief(@least)} to {brief(@most)} mm."
}
