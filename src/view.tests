// How the screen is laid out, and what it shows of the cam.
import extra/tui { Frame }
import ./helpers/cams { example, random_shaft, shaft_with }
import ./helpers/read_back { Cell, cells_of }
import ./helpers/typing { clear, frame_after, screen_after }
import ./saved
import ./units { Degree, wrap }

// Returns whether this part of the screen is just what `draw` makes of it.
fn shows(screen: Frame, corner: (Int, Int), size: (Int, Int), draw: fn(edit Frame)) -> Bool {
  var part = Frame.new(size)
  draw(edit part)
  moved =
    cells_of(screen).map(it => Cell { ..it, column: it.column - corner.0, row: it.row - corner.1 })
  moved.filter(it => 0 <= it.column < size.0 and 0 <= it.row < size.1) == cells_of(part)
}

// The pictures

test "every part of the screen shows the selected cam, turned by its phase" (
  seed: u64,
  on_cam: Degree,
) {
  var app = App { shaft: random_shaft(seed, cams: 3) }
  (shaft, lever) = (app.shaft, app.shaft.levers[1])
  (profile, cursor) = (lever.profile, wrap(on_cam + lever.phase))
  screen = frame_after(edit app, "cg{cursor}\r")
  lines = screen.text().lines()

  // A warning about a base radius can take a row or two from the pictures.
  bottom = lines.find_where(line => line.starts_with("╰")) else panic("the panels have a border")
  expect bottom == 18 or (16 <= bottom < 18 and shaft.levers.any(it => it.is_in_doubt()))
  expect shows(
    screen,
    (1, 1),
    (30, bottom - 1),
    (edit part) => cam_picture.draw(edit part, profile, on_cam),
  )
  expect shows(
    screen,
    (33, 1),
    (46, bottom - 4),
    (edit part) => chart.draw(edit part, lever, cursor),
  )
  expect shows(screen, (33, bottom - 3), (46, 3), (edit part) => {
    strips.draw(edit part, shaft, timing.pairs(shaft), 1, cursor)
  })

  expect lines[bottom + 1].starts_with(
    "{cursor}° ({on_cam}° on the cam)  radius {profile.outline.radius(on_cam)}  lift {profile.lift(on_cam)}"
  )
}

test "the views fit on a screen of any size" (
  points: List<(Degree, Point)>,
  columns: u8,
  rows: u8,
) {
  var app = App { shaft: shaft_with(points) }
  _ = frame_after(edit app, "", (Int(columns), Int(rows)))
}

test "the pictures keep their size while a dialog is open" {
  expect screen_after(each("?", "e", "D", "m")).lines()[21] == screen_after("").lines()[21]
}

test "the cursor doesn't leave part of an angle showing" {
  expect screen_after("g100\r").lines()[17].contains("0°        ▲       180°")
}

// What the roller can't follow

test "a hollow only one degree wide is highlighted in both views, wherever it is" (at: Degree) {
  var app = App {
    shaft: shaft_with([(wrap(at - 1), :edge(20)), (at, :edge(19)), (wrap(at + 1), :edge(20))]),
  }

  frame = frame_after(edit app, "")
  expect frame.text().contains("The 8 mm roller can't follow {at}°")

  // That's a cell of the cam, a cell of the curve, and a mark on the axis.
  marks = ui.highlighted_text(frame).words().list().join("")
  expect marks.char_count() == 3 and marks.contains("!")
}

test "on a cam that's mounted at an angle, trouble is named at the shaft's angles" {
  var app = App { shaft: shaft_with([(9, :edge(20)), (10, :edge(19)), (11, :edge(20))]) }
  screen = frame_after(edit app, "e\t\t\t{clear}355\r").text()
  expect screen.lines().has("The 8 mm roller can't follow 5°")

  app = App { shaft: shaft_with([(80, :lift(0)), (90, :lift(3)), (100, :lift(0))]) }
  peak = frame_after(edit app, "e\t\t\t{clear}100\rg190\r").text()
  expect peak.contains("lift {app.lever().profile.lift(90)}, drawn as 3.000")
  expect not frame_after(edit app, "g90\r").text().contains("drawn as")
}

test "the example has its conflict and its dip, whichever cam is selected" {
  var app = App { shaft: saved.decode(example) }
  follows = "The roller follows the whole edge."
  for roller in ["The 8 mm roller can't follow 152°, 178°", follows, follows] {
    lines = frame_after(edit app, "").text().lines()
    expect lines[20] == roller and lines[21] == "Carry and Lock conflict at 245–266°"
    _ = frame_after(edit app, "c")
  }
}
