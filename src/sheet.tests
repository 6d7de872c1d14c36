import ./cam { Point }
import ./helpers { between, number }
import ./lever { Settings }
import ./units { Degree }

fn shaft_with(points: [(Degree, Point)]) -> Shaft {
  var shaft = Shaft.new(Settings { name: "Tens & <carry>", phase: 40 })
  for (at, point) in points.first_items(8) {
    shaft.redraw(0, [:place(at, point)]) catch _ {}
  }

  shaft
}

test "the outline is printed closed, clockwise, at its true size and on the page" (
  points: List<(Degree, Point)>,
) {
  shaft = shaft_with(points)
  (page, outline) = (svg(shaft, 0), shaft.levers[0].profile.outline)

  // One unit of the drawing is a millimeter of paper.
  (width, height) = (between(page, ` width="`, `mm"`), between(page, ` height="`, `mm"`))
  expect between(page, `viewBox="`, `"`) == "0 0 {width} {height}" and not page.contains("scale(")

  center = page.split_text("translate(").list()[2].cut(')').0.words().list()
  corners = between(page, `<polygon points="`, `"`).words().list()
  expect corners.size == 361 and corners[360] == corners[0]
  for at, corner in corners {
    (x, y) = (number(corner.cut(',').0), number(corner.cut(',').1))
    (radius, angle) = (F64(outline.radius(at)), F64(at).to_radians())
    expect x.is_near(radius * angle.sin(), 0.0001) and y.is_near(-radius * angle.cos(), 0.0001)
    expect 0.0 < number(center[0]) + x < number(width)
      and 0.0 < number(center[1]) + y < number(height)
  }
}

test "both tables have every radius, in order" (points: List<(Degree, Point)>) {
  shaft = shaft_with(points)
  profile = shaft.levers[0].profile
  (page, spreadsheet) = (svg(shaft, 0), csv(profile))
  cells = between(page, "+9°", "</g>").split_text("</text>").filter_map(cell => cell.cut('>').1)
  rows = spreadsheet.lines()
  expect cells.size == 396 and rows.size == 361
  for at in 0..full_turn {
    cell = cells[at / 10 * 11 + at % 10 + 1]
    expect cells[at / 10 * 11] == "{at / 10 * 10}°"
    expect cell.trim_suffix("!").trim_suffix("*") == "{profile.outline.radius(at)}"
    expect cell.contains("*") == (profile.cam.points[at] is :measured(_))
    expect cell.contains("!") == profile.is_too_tight(at)
    expect rows[at + 1].starts_with("{at},{profile.outline.radius(at)},{profile.lift(at)},")
  }
}

test "the page warns of what's still wrong" {
  var shaft = shaft_with([(0, :edge(21))])
  expect svg(shaft, 0).contains("Tens &amp; &lt;carry&gt;")
  expect not svg(shaft, 0).contains("stretches") and not svg(shaft, 0).contains("conflicts")

  shaft.redraw(0, [:place(1, :edge(19)), :place(2, :edge(21))])
  shaft.add(Settings { name: "Lock" })
  shaft.redraw(1, [:place(0, :lift(1))])
  expect svg(shaft, 0).contains("stretches marked !") and svg(shaft, 0).contains("conflicts")
}
