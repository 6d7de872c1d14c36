// What each key does on the main screen, and the page that lists them.
import extra/term_ui as ui
import ./app { App }

pub const summary = "←→ turn  ↑↓ draw  Tab view  m measure  u undo  p print  ? all keys  q quit"

pub const help = """
  ← →          Turn the shaft by 1°, or by 10° with Shift or PgUp and PgDn
  [ ]  g       Go to the previous or the next point, or to an angle
  Tab          Draw on the other view: the cam, or the chart of lift
  ↑ ↓  s       Raise or lower the point here, or change the size of the step
  Enter  .     Type a radius or a lift here, or pin the one that's here now
  < >  x       Slide the point by 1°, or erase it
  y            Copy a stretch to another angle, the same way round or back
  m  M         Type in measured points, or put on or take off the mark
  c C          Go to the next or the previous cam on the shaft
  n  e  D      Add a cam, edit its name, angle and lever, or remove it
  t            List the timing conflicts, and set each pair's rule
  u  r         Undo, or redo
  p            Print this cam's outline and radii, to files in the folder
  q            Quit. Changes are saved as you make them

  ◆ measured   ○ drawn on the edge   + drawn on the chart
  ! the roller can't follow   ■ the lever is up   × timing conflict
  """

pub fn handle(edit app: App) {
  if ui.is_pressed(:left) { app.turn(-1) }
  if ui.is_pressed(:right) { app.turn(1) }
  if ui.is_pressed(:left, mods: :shift) or ui.is_pressed(:page_up) { app.turn(-10) }
  if ui.is_pressed(:right, mods: :shift) or ui.is_pressed(:page_down) { app.turn(10) }
  if ui.is_pressed(:char('[')) { app.turn_to_point(-1) }
  if ui.is_pressed(:char(']')) { app.turn_to_point(1) }
  if ui.is_pressed(:char('g')) { app.ask(:angle) }

  if ui.is_pressed(:tab) { app.switch_side() }
  if ui.is_pressed(:up) { app.nudge(app.step) }
  if ui.is_pressed(:down) { app.nudge(-app.step) }
  if ui.is_pressed(:char('s')) { app.switch_step() }
  if ui.is_pressed(:enter) { app.ask(:value) }
  if ui.is_pressed(:char('.')) { app.nudge(0) }
  if ui.is_pressed(:char('<')) { app.slide(-1) }
  if ui.is_pressed(:char('>')) { app.slide(1) }
  if ui.is_pressed(:char('x')) or ui.is_pressed(:delete) { app.erase() }
  if ui.is_pressed(:char('y')) { app.ask(:stretch_copy) }
  if ui.is_pressed(:char('m')) { app.ask(:measurements) }
  if ui.is_pressed(:char('M')) { app.toggle_measured() }

  if ui.is_pressed(:char('c')) { app.switch_cam(1) }
  if ui.is_pressed(:char('C')) { app.switch_cam(-1) }
  if ui.is_pressed(:char('n')) { app.open_settings(is_new: true) }
  if ui.is_pressed(:char('e')) { app.open_settings(is_new: false) }
  if ui.is_pressed(:char('D')) { app.mode = :removal }
  if ui.is_pressed(:char('t')) { app.open_rules() }

  if ui.is_pressed(:char('p')) { app.wants_print = true }
  if ui.is_pressed(:char('u')) { app.undo() }
  if ui.is_pressed(:char('r')) { app.redo() }
  if ui.is_pressed(:char('?')) { app.mode = :help }
  if ui.is_pressed(:char('q')) { ui.quit() }
}

pub fn help_dialog(edit app: App) {
  ui.dialog("help", "Keys (Esc closes)", width: :fixed(78), () => {
    for line in help.lines() { ui.label(line) }
    if ui.is_pressed(:escape) or ui.is_pressed(:char('?')) { app.mode = :drawing }
  })
}
