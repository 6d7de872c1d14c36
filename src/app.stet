// The state of the interface, and what the conservator can do to it. Nothing here uses a port.
import ./cam { Cam, Change, Point, Refusal }
import ./profile { Profile }
import ./units { Degree, Lift, Mm, Radius, wrap }

// The view that the keys draw on.
pub type Side = edge | motion

pub data App {
  profile: Profile,
  cursor: Degree = 0,
  side: Side = :edge,
  // Why the last key did nothing. The next key clears it.
  notice: Text = "",
}

pub fn App.new() -> App { App { profile: Profile.of(Cam.new(20, 8)) } }

pub fn App.turn(edit self, degrees: Int) { @cursor = wrap(@cursor + degrees) }

pub fn App.radius(self) -> Mm { @profile.outline.radius(@cursor) }

fn App.change(edit self, change: Change) {
  var changed = copy @profile.cam
  changed.apply(change) catch refusal { return @notice.add(refusal.message) }
  @profile = Profile.of(changed)
}

pub fn App.switch_side(edit self) {
  @side = if @side is :edge { :motion } else { :edge }
}

// Returns the radius or the lift at the cursor, whichever is being drawn.
pub fn App.value(self) -> Mm {
  match (@side, @profile.cam.points[@cursor]) {
    (:edge, _) => @radius()
    (:motion, :lift(lift)) => lift
    (:motion, _) => @profile.lift(@cursor)
  }
}

pub fn App.draw(edit self, value: Mm) {
  point = match @side {
    :edge => Radius.of(value).map(radius => Point.edge(radius))
    :motion => Lift.of(value).map(lift => Point.lift(lift))
  }

  @change(:place(@cursor, point else return @notice.add(Refusal.out_of_range.message)))
}

pub fn App.nudge(edit self, by: Mm) { @draw(@value() + by) }

pub fn App.erase(edit self) { @change(:place(@cursor, :free)) }

pub fn App.toggle_measured(edit self) {
  match @profile.cam.points[@cursor] {
    :measured(_) => @change(:unmark(@cursor))
    :edge(radius) => @change(:place(@cursor, :measured(radius)))
    :free | :lift(_) => @notice = "Only a point on the edge can be marked as measured."
  }
}
