// A row for each lever, under the chart, that shows when it's up and where it conflicts.
import extra/tui { Frame, Style }
import ./chart { Axis }
import ./looks
import ./shaft { Shaft }
import ./timing { Pair }
import ./units { Degree, full_turn }

// If there are more levers than rows, this shows those around the selected one.
pub fn draw(edit frame: Frame, shaft: Shaft, pairs: [Pair], selected: Size, cursor: Degree) {
  rows = min(frame.rows, shaft.levers.size)
  first = (selected - rows / 2).clamp(0, shaft.levers.size - rows)
  axis = Axis.across(frame)
  for row in 0..rows {
    index = first + row
    lever = shaft.levers[index]
    style = if index == selected { looks.curve } else { looks.faint }
    frame.put(0, row, tui.truncate(lever.name, chart.margin - 1), Style {
      ..style,
      bold: index == selected,
    })

    frame.put(chart.margin, row, "·".repeat(axis.columns), looks.faint)
    frame.put(axis.column(cursor), row, "│", looks.cursor)
    for at in 0..full_turn {
      if lever.is_up(at) {
        frame.put(
          axis.column(at),
          row,
          "■",
          if axis.column(at) == axis.column(cursor) { looks.cursor } else { style },
        )
      }
    }

    // Conflicts go on top, so that one degree is enough to mark its column.
    involved = pairs.filter(pair => pair.involves(index) and pair.has_conflict())
    for at in 0..full_turn {
      if involved.any(pair => pair.conflicts[at]) {
        frame.put(axis.column(at), row, "×", looks.highlight)
      }
    }
  }
}
