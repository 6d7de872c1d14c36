// What the screen shows, and what each key does.
import extra/term_ui as ui
import ./app { App }
import ./cam { Point }
import ./stretches

// This runs again after every key, so the state changes only inside a handler.
pub fn show(edit app: App) {
  ui.intercept_keys(_ => {
    app.notice.clear()
    false
  })

  point = point_name(app.profile.cam.points[app.cursor])
  ui.label("{app.cursor}°  radius {app.radius()}  lift {app.profile.lift(app.cursor)}  {point}")
  if stretches.describe(at => app.profile.is_too_tight(at)) is some(places) {
    ui.label("The roller can't follow {places}.")
  }

  ui.label(app.notice)
  handle_keys(edit app)
}

table point_name(point: Point) -> Str {
  :free        => ""
  :measured(_) => "measured"
  :edge(_)     => "edge point"
  :lift(_)     => "lift point"
}

fn handle_keys(edit app: App) {
  if ui.is_pressed(:left) { app.turn(-1) }
  if ui.is_pressed(:right) { app.turn(1) }
  if ui.is_pressed(:tab) { app.switch_side() }
  if ui.is_pressed(:up) { app.nudge(0.1) }
  if ui.is_pressed(:down) { app.nudge(-0.1) }
  if ui.is_pressed(:char('x')) { app.erase() }
  if ui.is_pressed(:char('M')) { app.toggle_measured() }
  if ui.is_pressed(:char('q')) { ui.quit() }
}
