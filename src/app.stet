// The state of the interface, and what the conservator can do to it. Nothing here uses a port.
import ./cam { Change, Point, StretchCopy }
import ./form { Form }
import ./history { History, Version }
import ./lever { Lever, Settings }
import ./shaft { Rule, Shaft }
import ./timing { Pair }
import ./typed
import ./units { Degree, Lift, Mm, Radius, full_turn, wrap }

// The view that the keys draw on.
pub type Side = edge | motion

pub type Question = angle | value | measurements | stretch_copy

// What the keys are going to.
pub type Mode =
  | drawing
  | asking(Question, typed: Text)
  | settings(Form)
  | removal
  | rules(selected: Size)
  | help

pub data App {
  shaft: Shaft,
  selected: Size = 0,
  // The angle of the shaft.
  cursor: Degree = 0,
  side: Side = :edge,
  // How far an arrow key moves a point.
  step: Mm = 0.1,
  mode: Mode = :drawing,
  history: History = History.new(),
  // A message until the next key, such as why the last one was refused, what it printed, or that a
  // shaft was set aside in an earlier session.
  notice: Text = "",
  // The print key sets this, and main does the printing.
  wants_print: Bool = false,
}

pub fn App.new() -> App {
  shaft = Shaft.new(Settings { name: "Cam 1" }) catch _ { panic("a sliding lever rides any base") }
  App { shaft }
}

pub fn App.lever(self) -> read Lever { @shaft.levers[@selected] }

fn App.cam_angle(self) -> Degree { @lever().cam_angle(@cursor) }

pub fn App.turn(edit self, degrees: Int) { @cursor = wrap(@cursor + degrees) }

pub fn App.turn_to_point(edit self, direction: Int) {
  for distance in 1..=full_turn {
    if @lever().point(@cursor + distance * direction) is not :free {
      return @turn(distance * direction)
    }
  }

  @notice = "This cam has no points yet."
}

fn App.version(self) -> Version {
  Version { shaft: @shaft, selected: @selected, cursor: @cursor }
}

// Every change to the shaft goes through here, so that it can be undone.
fn App.update<E>(edit self, change: fn(edit Shaft) fails E) {
  before = @version()
  change(edit @shaft)
  if @shaft != before.shaft { @history.record(before) }
}

pub fn App.undo(edit self) {
  @restore(@history.undo(@version()) else return @notice.add("There's nothing to undo."))
}

pub fn App.redo(edit self) {
  @restore(@history.redo(@version()) else return @notice.add("There's nothing to redo."))
}

fn App.restore(edit self, version: Version) {
  (@shaft, @selected, @cursor) = (version.shaft, version.selected, version.cursor)
}

// Returns whether the changes were made, and says why if they weren't.
fn App.change(edit self, changes: [Change]) -> Bool {
  index = @selected
  @update((edit shaft) => shaft.redraw(index, changes)) catch refused {
    // A measurement is typed in the cam's angles, and a copy in the shaft's.
    @notice = match (refused.change, refused.reason) {
      (:place(at, :measured(_)), _) => "{at}°: "
      (_, :copy_over_measured(at)) => "{wrap(at + @lever().phase)}°: "
      else => ""
    }

    @notice.add(refused.reason.message())
    return false
  }

  true
}

pub fn App.switch_step(edit self) {
  @step = if @step == 1 { 0.01 } else { @step * 10 }
}

pub fn App.switch_side(edit self) {
  @side = if @side is :edge { :motion } else { :edge }
}

// Returns the radius or the lift at the cursor, whichever is being drawn.
pub fn App.value(self) -> Mm {
  match (@side, @lever().point(@cursor)) {
    (:edge, _) => @lever().radius(@cursor)
    (:motion, :lift(lift)) => lift
    (:motion, _) => @lever().lift(@cursor)
  }
}

fn App.draw(edit self, value: Mm) -> Bool {
  point = match @side {
    :edge => Radius.of(value).map(radius => Point.edge(radius))
    :motion => Lift.of(value).map(lift => Point.lift(lift))
  }

  if point is some(drawn) { return @change([:place(@cam_angle(), drawn)]) }
  @notice = @lever().profile.cam.reach().message()
  false
}

pub fn App.nudge(edit self, by: Mm) { _ = @draw(@value() + by) }

pub fn App.slide(edit self, degrees: Int) {
  if @change([:slide(@cam_angle(), wrap(@cam_angle() + degrees))]) { @turn(degrees) }
}

pub fn App.erase(edit self) { _ = @change([:place(@cam_angle(), :free)]) }

pub fn App.toggle_measured(edit self) {
  match @lever().point(@cursor) {
    :measured(_) => _ = @change([:unmark(@cam_angle())])
    :edge(radius) => _ = @change([:place(@cam_angle(), :measured(radius))])
    :free | :lift(_) => @notice = "Only a point on the edge can be marked as measured."
  }
}

pub fn App.ask(edit self, question: Question) { @mode = :asking(question, "") }

pub fn App.leave_question(edit self) {
  if @mode is :asking(_, text) and not text.is_blank() {
    @notice = "What you typed wasn't entered."
  }

  @mode = :drawing
}

// An answer that's refused stays on the screen, to be corrected.
pub fn App.answer(edit self) {
  :asking(question, text) = @mode else return
  if text.is_blank() {
    @mode = :drawing
    return
  }

  {
    match question {
      :angle => (@cursor, @mode) = (typed.angle(text), :drawing)
      :value => if @draw(typed.length(text)) { @mode = :drawing }
      :measurements => @measure(typed.measurements(text))
      :stretch_copy => @copy_stretch(typed.stretch_copy(text))
    }
  } catch mistake {
    @notice = mistake.message
  }
}

// Measurements come in batches, so this goes on to ask for the next.
fn App.measure(edit self, measurements: [(Degree, Radius)]) {
  if not @change(measurements.map(((at, radius)) => Change.place(at, :measured(radius)))) { return }
  if measurements.last() is some((at, _)) { @cursor = wrap(at + @lever().phase) }
  @ask(:measurements)
}

fn App.copy_stretch(edit self, on_shaft: StretchCopy) {
  lever = @lever()
  on_cam = StretchCopy {
    ..on_shaft,
    first: lever.cam_angle(on_shaft.first),
    last: lever.cam_angle(on_shaft.last),
    to: lever.cam_angle(on_shaft.to),
  }

  if @change([:copy_stretch(on_cam)]) { (@cursor, @mode) = (on_shaft.to, :drawing) }
}

pub fn App.switch_cam(edit self, direction: Int) {
  @selected = (@selected + direction).floor_mod(@shaft.levers.size)
}

// A new cam starts with the sizes of this one, since cams on one shaft tend to be alike.
pub fn App.open_settings(edit self, is_new: Bool) {
  settings = @lever().settings()
  @mode =
    :settings(Form.of(if is_new { Settings { ..settings, phase: 0 } } else { settings }, is_new))
}

pub fn App.submit_settings(edit self) {
  :settings(form) = @mode else return
  settings = form.settings() catch mistake { return @notice.add(mistake.message) }
  {
    if form.is_new {
      @update((edit shaft) => shaft.add(settings))
      @selected = @shaft.levers.size - 1
    } else {
      index = @selected
      @update((edit shaft) => shaft.configure(index, settings))
    }
  } catch problem {
    return @notice.add(problem.message())
  }

  @mode = :drawing
}

pub fn App.remove_cam(edit self) {
  @mode = :drawing
  index = @selected
  @update((edit shaft) => shaft.remove(index)) catch problem {
    return @notice.add(problem.message())
  }

  @selected = max(@selected - 1, 0)
}

pub fn App.open_rules(edit self) {
  if @shaft.levers.size == 1 { return @notice.add("There's no other cam to compare with.") }
  @mode = :rules(0)
}

pub fn App.switch_rule(edit self, pair: Pair) {
  next = Int(pair.rule(@shaft)) + 1
  @update((edit shaft) => shaft.set_rule(pair.first, pair.second, Rule.all[next % Rule.all.size]))
}
