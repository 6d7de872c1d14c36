// What the screen shows, and what each key does.
import extra/term_ui as ui
import extra/tui { Style }
import ./app { App, Question, Side }
import ./cam { Point }
import ./cam_picture
import ./chart
import ./dialogs
import ./follower { Follower }
import ./keys
import ./looks
import ./stretches
import ./strips
import ./timing { Pair }
import ./timing_text
import ./units { brief }

// This runs again after every key, so the state changes only inside a handler.
pub fn show(edit app: App, save_failure: Text?) {
  ui.intercept_keys(_ => {
    app.notice.clear()
    false
  })

  pairs = timing.pairs(app.shaft)
  ui.with_size(
    (columns, rows) => ui.row(height: :fill, () => both_views(app, pairs, columns, rows))
  )
  reading(app)
  roller_warning(app)
  timing_warning(app, pairs)
  base_warning(app)
  dialogs.save_warning(save_failure)
  ui.label(app.notice, style: Style { bold: true })
  footer(edit app, pairs, save_failure)
}

fn both_views(app: App, pairs: [Pair], columns: Size, rows: Size) {
  lever = app.lever()
  side_panel(app, :edge, lever.name, :fixed(min(rows * 2, columns * 2 / 5)), () => {
    ui.canvas(
      (edit frame) => cam_picture.draw(edit frame, lever.profile, lever.cam_angle(app.cursor))
    )
  })

  side_panel(app, :motion, "Lift in mm", :fill, () => {
    ui.canvas((edit frame) => chart.draw(edit frame, lever, app.cursor))
    if not pairs.is_empty() {
      ui.canvas(height: :fixed(min(app.shaft.levers.size, rows / 4)), (edit frame) => {
        strips.draw(edit frame, app.shaft, pairs, app.selected, app.cursor)
      })
    }
  })
}

fn side_panel(app: App, side: Side, title: Str, width: ui.Length, children: fn()) {
  (heading, border_style) = if app.side == side {
    ("{title} (drawing)", looks.cursor)
  } else {
    ("{title}", looks.faint)
  }

  ui.panel(heading, width: width, height: :fill, border_style: border_style, children)
}

fn reading(app: App) {
  lever = app.lever()
  point = lever.point(app.cursor)
  var line = "{app.cursor}°"
  if lever.phase != 0 { line.add(" ({lever.cam_angle(app.cursor)}° on the cam)") }
  line.add("  radius {lever.radius(app.cursor)}  lift {lever.lift(app.cursor)}")
  if lever.missed_lift(app.cursor) is some(drawn) { line.add(", drawn as {drawn}") }
  line.add("  {looks.symbol(point)} {point_name(point)}")

  // The swing has a row of its own, since the first can be full.
  swung = swing_reading(app)
  if swung is not none { ui.label(line, style: Style { bold: true }) }
  ui.row(() => {
    ui.label(swung else line, style: Style { bold: true }, width: :fill)
    ui.label("step {brief(app.step)} mm", style: looks.faint)
  })
}

type Tenths = Decimal(1)

fn swing_reading(app: App) -> Text? {
  profile = app.lever().profile
  (arm, side) = (try profile.cam.linkage.arm, profile.cam.linkage.side)
  center = profile.center(app.lever().cam_angle(app.cursor))
  degrees = try Follower.of(profile.cam).swing(center)
  rounded = Tenths.from_float(degrees, :half_even) else panic("the roller is on its arc")
  "swing {rounded}°  pivot {brief(arm.pivot)} mm on the {side.name}  arm {brief(arm.length)} mm"
}

fn roller_warning(app: App) {
  if stretches.describe(at => app.lever().is_too_tight(at)) is some(places) {
    ui.label(
      "The {brief(app.lever().profile.cam.roller)} mm roller can't follow {places}",
      style: looks.trouble,
    )
  } else {
    ui.label("The roller follows the whole edge.", style: looks.faint)
  }
}

// There's room for one pair, so this prefers one that has the selected lever in it.
fn timing_warning(app: App, pairs: [Pair]) {
  conflicting = pairs.filter(pair => pair.has_conflict())
  shown = conflicting.min_by(pair => not pair.involves(app.selected))
  if shown is some(named) {
    count = if conflicting.size > 1 {
      "{conflicting.size} pairs conflict (t lists them). "
    } else {
      ""
    }

    ui.with_size(height: :fixed(1), (columns, _) => {
      room = max(columns - count.size, 0)
      text = timing_text.conflict(named, app.shaft, room) else panic("it has a conflict")
      ui.label("{count}{text}", style: looks.trouble)
    })
  } else if pairs.is_empty() {
    ui.label("Press n to add another cam, and compare their timing.", style: looks.faint)
  } else if not pairs.any(pair => pair.is_in_doubt(app.shaft)) {
    ui.label("There are no timing conflicts.", style: looks.faint)
  }
}

// This wraps, so that a long name can't push the advice off the screen.
fn base_warning(app: App) {
  levers = app.shaft.levers
  first = levers.find_where(lever => lever.is_in_doubt()) else return
  (index, advice) = if app.lever().is_in_doubt() {
    (app.selected, "Check its base radius with e.")
  } else {
    (first, "Go to it (c) and check its base radius with e.")
  }

  shown = levers[index]
  others = levers.count(lever => lever.is_in_doubt()) - 1
  count = if others > 0 { " {others} more in doubt." } else { "" }
  ui.text(
    "{shown.name}'s lowest lift is {shown.profile.lowest_lift()}. {advice}{count}",
    style: looks.trouble,
  )
}

table point_name(point: Point) -> Str {
  :free        => ""
  :measured(_) => "measured"
  :edge(_)     => "edge point"
  :lift(_)     => "lift point"
}

fn footer(edit app: App, pairs: [Pair], save_failure: Text?) {
  // The row stays under a dialog too, so that the pictures keep their size.
  if app.mode is not :asking(_, _) {
    ui.label(if app.mode is :drawing { keys.summary } else { "" }, style: looks.faint)
  }

  match edit app.mode {
    :asking(question, text) => {
      var is_entered = false
      ui.row(gap: 1, () => {
        ui.label(prompt(question, app.side), style: looks.cursor)

        // A field of one row would turn a pasted table's line breaks into spaces.
        max_rows = if question is :measurements { 3 } else { 1 }
        is_entered = ui.text_input("answer", edit text, max_rows: max_rows)
      })

      if is_entered { app.answer() }
      if ui.is_pressed(:escape) { app.leave_question() }
    }
    :drawing => keys.handle(edit app)
    :settings(_) => dialogs.settings(edit app)
    :removal => dialogs.removal(edit app)
    :rules(_) => dialogs.rules(edit app, pairs, save_failure)
    :help => keys.help_dialog(edit app)
  }
}

table prompt(question: Question, side: Side) -> Str {
  :angle        | _       => "Go to angle:"
  :value        | :edge   => "Radius in mm:"
  :value        | :motion => "Lift in mm:"
  :measurements | _       => "Angle on the cam and radius, then Enter:"
  :stretch_copy | _       => "Copy: start, end, new start (add back to reverse):"
}
