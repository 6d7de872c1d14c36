// The state of the interface, and what the conservator can do to it. Nothing here uses a port.
import ./cam { Cam, Change, Point, Refusal }
import ./profile { Profile }
import ./typed
import ./units { Degree, Lift, Mm, Radius, full_turn, wrap }

// The view that the keys draw on.
pub type Side = edge | motion

pub type Question = angle | value | measurements

// What the keys are going to.
pub type Mode = drawing | asking(Question, typed: Text) | help

pub data App {
  profile: Profile,
  cursor: Degree = 0,
  side: Side = :edge,
  // How far an arrow key moves a point.
  step: Mm = 0.1,
  mode: Mode = :drawing,
  // Why the last key did nothing. The next key clears it.
  notice: Text = "",
}

pub fn App.new() -> App { App { profile: Profile.of(Cam.new(20, 8)) } }

pub fn App.turn(edit self, degrees: Int) { @cursor = wrap(@cursor + degrees) }

pub fn App.radius(self) -> Mm { @profile.outline.radius(@cursor) }

pub fn App.turn_to_point(edit self, direction: Int) {
  for distance in 1..=full_turn {
    if @profile.cam.points[wrap(@cursor + distance * direction)] is not :free {
      return @turn(distance * direction)
    }
  }

  @notice = "This cam has no points yet."
}

// Makes all of the changes, or else none of them and says why. Returns whether it made them.
fn App.change(edit self, changes: [Change]) -> Bool {
  var changed = copy @profile.cam
  for change in changes {
    changed.apply(change) catch refusal {
      @notice = if change is :place(at, _) { "{at}°: {refusal.message}" } else { refusal.message }
      return false
    }
  }

  @profile = Profile.of(changed)
  true
}

pub fn App.switch_step(edit self) {
  @step = if @step == 1 { 0.01 } else { @step * 10 }
}

pub fn App.switch_side(edit self) {
  @side = if @side is :edge { :motion } else { :edge }
}

// Returns the radius or the lift at the cursor, whichever is being drawn.
pub fn App.value(self) -> Mm {
  match (@side, @profile.cam.points[@cursor]) {
    (:edge, _) => @radius()
    (:motion, :lift(lift)) => lift
    (:motion, _) => @profile.lift(@cursor)
  }
}

fn App.draw(edit self, value: Mm) -> Bool {
  point = match @side {
    :edge => Radius.of(value).map(radius => Point.edge(radius))
    :motion => Lift.of(value).map(lift => Point.lift(lift))
  }

  if point is some(drawn) { return @change([:place(@cursor, drawn)]) }
  @notice = Refusal.out_of_range.message
  false
}

pub fn App.nudge(edit self, by: Mm) { _ = @draw(@value() + by) }

pub fn App.slide(edit self, degrees: Int) {
  if @change([:slide(@cursor, wrap(@cursor + degrees))]) { @turn(degrees) }
}

pub fn App.erase(edit self) { _ = @change([:place(@cursor, :free)]) }

pub fn App.toggle_measured(edit self) {
  match @profile.cam.points[@cursor] {
    :measured(_) => _ = @change([:unmark(@cursor)])
    :edge(radius) => _ = @change([:place(@cursor, :measured(radius))])
    :free | :lift(_) => @notice = "Only a point on the edge can be marked as measured."
  }
}

pub fn App.ask(edit self, question: Question) { @mode = :asking(question, "") }

// An answer that's refused stays on the screen, to be corrected.
pub fn App.answer(edit self) {
  :asking(question, text) = @mode else return
  if text.is_blank() {
    @mode = :drawing
    return
  }

  {
    match question {
      :angle => (@cursor, @mode) = (typed.angle(text), :drawing)
      :value => if @draw(typed.length(text)) { @mode = :drawing }
      :measurements => @measure(typed.measurements(text))
    }
  } catch mistake {
    @notice = mistake.message
  }
}

// Measurements come in batches, so this goes on to ask for the next.
fn App.measure(edit self, measurements: [(Degree, Radius)]) {
  if not @change(measurements.map(((at, radius)) => Change.place(at, :measured(radius)))) { return }
  if measurements.last() is some((at, _)) { @cursor = at }
  @ask(:measurements)
}
