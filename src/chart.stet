// The chart of lift against the shaft's angle.
import vectors { Vec2, vec2 }
import extra/tui { Frame }
import ./dots { Dots }
import ./lever { Lever }
import ./looks
import ./units { Degree, Mm, full_turn, wrap }

// The columns at the left, which hold labels.
pub const margin = 9

// Shares one turn among the columns to the right of the margin.
pub type Axis { pub readonly columns: Size }

pub fn Axis.across(frame: Frame) -> Axis {
  Axis { columns: (frame.columns - margin).clamp(0, full_turn) }
}

pub fn Axis.column(self, at: Degree) -> Int { margin + at * @columns / full_turn }

// The chart's rows span the lifts from `low` to `high`.
type Plot { axis: Axis, rows: Size, low: Mm, high: Mm }

fn Plot.fit(lever: Lever, axis: Axis, rows: Size) -> Plot {
  var low = Mm(0), high = Mm(1)
  for at in 0..full_turn {
    // A lift point can be a little past the curve, and still not count as missed.
    drawn = if lever.point(at) is :lift(lift) { lift } else { lever.missed_lift(at) else 0 }
    for lift in [lever.lift(at), drawn] { (low, high) = (min(low, lift), max(high, lift)) }
  }

  Plot { axis, rows, low, high }
}

fn Plot.place(self, at: Degree, lift: Mm) -> Vec2<F64> {
  vec2(
    F64(at * @axis.columns * 2 / full_turn),
    F64(@high - lift) / F64(@high - @low) * F64(@rows * 4 - 1),
  )
}

fn Plot.row(self, lift: Mm) -> Int { dots.cell_of(@place(0, lift)).1 }

// The last two rows hold the points on the edge, and the angles.
pub fn draw(edit frame: Frame, lever: Lever, cursor: Degree) {
  if frame.rows < 3 { return }

  plot = Plot.fit(lever, Axis.across(frame), frame.rows - 2)
  draw_scales(edit frame, plot, cursor)
  for row in 0..plot.rows { frame.put(plot.axis.column(cursor), row, "│", looks.cursor) }
  draw_curve(edit frame, plot, lever)
  draw_points(edit frame, plot, lever)
  frame.put(plot.axis.column(cursor), plot.rows + 1, "▲", looks.cursor)
}

fn draw_scales(edit frame: Frame, plot: Plot, cursor: Degree) {
  for lift in [plot.low, plot.high, 0] {
    frame.put(0, plot.row(lift), "{lift}".pad_start(margin - 1), looks.faint)
  }

  frame.put(margin, plot.rows, "─".repeat(plot.axis.columns), looks.faint)
  labels = if plot.axis.columns >= 72 { 12 } else { 4 }
  for label in 0..labels {
    at = wrap(label * full_turn / labels)
    frame.put(plot.axis.column(at), plot.rows, "┬", looks.faint)

    // Part of a number would be misread, so one that's under the cursor is left out.
    (column, text) = (plot.axis.column(at), "{at}°")
    if not (column <= plot.axis.column(cursor) < column + text.char_count()) {
      frame.put(column, plot.rows + 1, text, looks.faint)
    }
  }
}

fn draw_curve(edit frame: Frame, plot: Plot, lever: Lever) {
  var lines = Dots.new(plot.axis.columns, plot.rows)
  for at in 1..full_turn {
    lines.line(plot.place(at - 1, lever.lift(at - 1)), plot.place(at, lever.lift(at)), looks.curve)
  }

  for at in 0..full_turn {
    if lever.missed_lift(at) is some(drawn) { lines.dot(plot.place(at, drawn), looks.trouble) }
  }

  for at in 0..full_turn {
    if lever.is_too_tight(at) { lines.dot(plot.place(at, lever.lift(at)), looks.highlight) }
  }

  lines.paint(edit frame, margin)
}

fn draw_points(edit frame: Frame, plot: Plot, lever: Lever) {
  for at in 0..full_turn {
    point = lever.point(at)
    row = if point is :lift(lift) { plot.row(lift) } else { plot.rows }
    frame.put(
      plot.axis.column(at),
      row,
      looks.symbol(point),
      looks.point_style(point, lever.is_too_tight(at)),
    )
  }

  // A column holds several degrees, and one that's too tight is enough to mark it.
  for at in 0..full_turn {
    if lever.is_too_tight(at) {
      frame.put(plot.axis.column(at), plot.rows, "!", looks.highlight)
    }
  }
}
