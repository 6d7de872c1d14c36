// The state of the interface, and what the conservator can do to it. Nothing here uses a port.
import ./cam { Cam, Change }
import ./profile { Profile }
import ./units { Degree, Mm, Radius, wrap }

pub data App {
  profile: Profile,
  cursor: Degree = 0,
  // Why the last key did nothing. The next key clears it.
  notice: Text = "",
}

pub fn App.new() -> App { App { profile: Profile.of(Cam.new(20, 8)) } }

pub fn App.turn(edit self, degrees: Int) { @cursor = wrap(@cursor + degrees) }

pub fn App.radius(self) -> Mm { @profile.outline.radius(@cursor) }

fn App.change(edit self, change: Change) {
  var changed = copy @profile.cam
  changed.apply(change) catch refusal { return @notice.add(refusal.message) }
  @profile = Profile.of(changed)
}

pub fn App.nudge(edit self, by: Mm) {
  radius = Radius.of(@radius() + by) else return @notice.add("A radius is from 1 to 500 mm.")
  @change(:place(@cursor, :edge(radius)))
}

pub fn App.erase(edit self) { @change(:place(@cursor, :free)) }

pub fn App.toggle_measured(edit self) {
  match @profile.cam.points[@cursor] {
    :measured(_) => @change(:unmark(@cursor))
    :edge(radius) => @change(:place(@cursor, :measured(radius)))
    :free => @notice = "Only a point on the edge can be marked as measured."
  }
}
