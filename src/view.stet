// What the screen shows, and what each key does.
import extra/term_ui as ui
import extra/tui { Style }
import ./app { App, Side }
import ./cam { Point }
import ./cam_picture
import ./chart
import ./looks
import ./stretches

// This runs again after every key, so the state changes only inside a handler.
pub fn show(edit app: App) {
  ui.intercept_keys(_ => {
    app.notice.clear()
    false
  })

  ui.with_size((columns, rows) => ui.row(height: :fill, () => both_views(app, columns, rows)))
  reading(app)
  warnings(app)
  ui.label(app.notice, style: Style { bold: true })
  handle_keys(edit app)
}

fn both_views(app: App, columns: Size, rows: Size) {
  side_panel(app, :edge, "Cam", :fixed(min(rows * 2, columns * 2 / 5)), () => {
    ui.canvas((edit frame) => cam_picture.draw(edit frame, app.profile, app.cursor))
  })

  side_panel(app, :motion, "Lift in mm", :fill, () => {
    ui.canvas((edit frame) => chart.draw(edit frame, app.profile, app.cursor))
  })
}

fn side_panel(app: App, side: Side, title: Str, width: ui.Length, children: fn()) {
  (heading, border_style) = if app.side == side {
    ("{title} (drawing)", looks.cursor)
  } else {
    ("{title}", looks.faint)
  }

  ui.panel(heading, width: width, height: :fill, border_style: border_style, children)
}

fn reading(app: App) {
  point = app.profile.cam.points[app.cursor]
  var line = "{app.cursor}°  radius {app.radius()}  lift {app.profile.lift(app.cursor)}"
  if app.profile.missed_lift(app.cursor) is some(drawn) { line.add(", drawn as {drawn}") }
  ui.label("{line}  {looks.symbol(point)} {point_name(point)}", style: Style { bold: true })
}

fn warnings(app: App) {
  if stretches.describe(at => app.profile.is_too_tight(at)) is some(places) {
    ui.label(
      "The {app.profile.cam.roller.text().without_trailing_zeros()} mm roller can't follow {places}",
      style: looks.trouble,
    )
  } else {
    ui.label("The roller follows the whole edge.", style: looks.faint)
  }
}

table point_name(point: Point) -> Str {
  :free        => ""
  :measured(_) => "measured"
  :edge(_)     => "edge point"
  :lift(_)     => "lift point"
}

fn handle_keys(edit app: App) {
  if ui.is_pressed(:left) { app.turn(-1) }
  if ui.is_pressed(:right) { app.turn(1) }
  if ui.is_pressed(:tab) { app.switch_side() }
  if ui.is_pressed(:up) { app.nudge(0.1) }
  if ui.is_pressed(:down) { app.nudge(-0.1) }
  if ui.is_pressed(:char('x')) { app.erase() }
  if ui.is_pressed(:char('M')) { app.toggle_measured() }
  if ui.is_pressed(:char('q')) { ui.quit() }
}
