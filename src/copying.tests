// Copying a stretch with `y`. cam.tests tries the same change on a cam by itself.
import extra/term_ui as ui
import ./app { App }
import ./cam { Point }
import ./helpers/cams { measured, random_shaft, with_pivot }
import ./helpers/read_back { is_about }
import ./helpers/typing { app_after, clear, drawing, esc, frame_after, points_of, set_lever }
import ./lever { Lever }
import ./units { Degree, Mm, full_turn, wrap }

fn four_lifts() -> Text { "\t" + drawing([(20, 0), (50, 4), (70, 4), (100, 0)]) }

const first_lobe: List<(Int, Point)> = [
  (20, :lift(0)),
  (50, :lift(4)),
  (70, :lift(4)),
  (100, :lift(0)),
]

const twin_lobe: List<(Int, Point)> = [
  (200, :lift(0)),
  (230, :lift(4)),
  (250, :lift(4)),
  (280, :lift(0)),
]

// Making a copy

test "a measured rise is copied back to make the fall, in either view" {
  var app = app_after("m0 20 60 20 90 22.5 120 26 150 26\r\r" + each("", "\t"))
  measured = points_of(app)
  frame = frame_after(edit app, "y60 120 260 back\r")
  expect points_of(app) == measured + [(200, :edge(26)), (230, :edge(22.5)), (260, :edge(20))]
  expect app.mode is :drawing and frame.text().contains("260°  radius 20.000  lift 0.000  ○")
  for at in [75, 245] { expect is_about(app.lever().radius(at), 20.789) }
  for at in [105, 215] { expect is_about(app.lever().radius(at), 24.765) }
  expect frame.text().contains("The roller follows the whole edge.")
  expect ui.highlighted_text(frame).is_blank()
}

test "a drawn lobe is copied to make its twin, in either view and with either lever" {
  app = app_after("{each("", set_lever("50", "35"))}{four_lifts()}{each("", "\t")}y20 100 200\r")
  expect points_of(app) == first_lobe + twin_lobe
  for at in [35, 215] { expect is_about(app.lever().lift(at), 2) }
  for at in 0..180 {
    expect is_about(app.lever().radius(at), app.lever().radius(at + 180))
  }
}

test "a copy replaces the points where it goes, and is undone and redone in one step" {
  var app = app_after("{four_lifts()}\t{drawing([(200, 21)])}\t{drawing([(240, 1), (281, 0)])}")
  before = first_lobe + [(200, :edge(21)), (240, :lift(1)), (281, :lift(0))]
  copied = first_lobe + twin_lobe + [(281, :lift(0))]
  for (keys, points, cursor) in [
    ("y20 100 200\r", copied, 200),
    ("u", before, 281),
    ("r", copied, 281),
  ] {
    _ = frame_after(edit app, keys)
    expect points_of(app) == points and app.cursor == cursor
  }
}

test "a stretch may pass through 0°, or be one degree" {
  (line, added): (Text, List<(Int, Point)>) = each(
    ("350 20 100", [(100, :edge(22)), (110, :edge(24)), (130, :edge(23))]),
    ("350 20 100 back", [(70, :edge(23)), (90, :edge(24)), (100, :edge(22))]),
    ("360 0 180", [(180, :edge(24))]),
  )
  app = app_after(drawing([(350, 22), (0, 24), (20, 23)]) + "y{line}\r")
  expect points_of(app) == [(0, :edge(24)), (20, :edge(23))] + added + [(350, :edge(22))]
}

test "a copy may overlap its own stretch, or pass through 0°" {
  (line, lifts): (Text, List<(Int, Mm)>) = each(
    ("10 30 20", [(10, 1), (20, 1), (30, 2), (40, 3)]),
    ("10 30 30 back", [(10, 3), (20, 2), (30, 1)]),
    ("10 30 5 back", [(5, 1), (10, 1), (20, 2), (30, 3), (345, 3), (355, 2)]),
  )
  app = app_after("\t{drawing([(10, 1), (20, 2), (30, 3)])}y{line}\r")
  expect points_of(app) == lifts.map(((at, lift)) => (at, Point.lift(lift)))
}

test "a stretch from 0° to 360° is one degree, and the whole cam ends at 359°" {
  lifts = "\t" + drawing([(0, 0), (30, 4), (60, 0)])
  expect points_of(app_after("{lifts}y0 360 90\r"))
    == [(0, :lift(0)), (30, :lift(4)), (60, :lift(0)), (90, :lift(0))]
  expect points_of(app_after("{lifts}y0 359 90\r"))
    == [(90, :lift(0)), (120, :lift(4)), (150, :lift(0))]
}

test "after a copy that changes nothing, undo takes back the change before it" {
  var app = app_after("m0 20 60 20 90 22.5\r\ry60 90 60\ru")
  expect points_of(app) == []
  _ = frame_after(edit app, "r")
  expect points_of(app) == [(0, :measured(20)), (60, :measured(20)), (90, :measured(22.5))]
}

test "with a swinging lever, an edge that's copied back doesn't mirror the motion" {
  rise = "m0 20 60 20 90 22.5 120 26 150 26\r\r"
  app = app_after("{set_lever("50", "35")}{rise}y60 120 260 back\r")
  expect app.lever().radius(101) == app.lever().radius(219)
  expect app.lever().lift(101) == 3.831 and app.lever().lift(219) == 4.913
}

// Copying onto measured points

test "a rise is mirrored about its measured peak, which stays measured" {
  app = app_after("m60 20 90 22.5 120 26\r\ry60 120 180 back\r")
  expect points_of(app)[2..] == [(120, :measured(26)), (150, :edge(22.5)), (180, :edge(20))]
}

test "a drawn lobe is copied onto measurements that agree with it, with either lever" {
  lever = each("", set_lever("50", "35"))
  var app = app_after("{lever}m200 20 280 20\r\r{four_lifts()}")
  before = app.shaft
  _ = frame_after(edit app, "y20 100 200\r")
  expect points_of(app)
    == first_lobe + [(200, :measured(20)), (230, :lift(4)), (250, :lift(4)), (280, :measured(20))]
  for at in [200, 280] { expect app.lever().radius(at) == 20 }
  for at in [35, 215] { expect is_about(app.lever().lift(at), 2) }
  _ = frame_after(edit app, "u")
  expect app.shaft == before

  app = app_after("{lever}m200 20 230 24 280 20\r\r{four_lifts()}y20 100 200\r")
  expect points_of(app)[4..]
    == [(200, :measured(20)), (230, :measured(24)), (250, :lift(4)), (280, :measured(20))]
}

test "a drawn lobe isn't copied if one measurement disagrees with it" {
  (keys, named) = each(("m200 20 280 20.001\r\r", 280), ("e\t{clear}19.5\rm200 20 280 20\r\r", 200))
  var app = app_after("{each("", set_lever("50", "35"))}{keys}{four_lifts()}")
  before = app.shaft
  expect frame_after(edit app, "y20 100 200\r").text().contains("{named}°: That point is measured")
  expect app.shaft == before
}

test "a measured point in a copy's way is named by the shaft's angle, and can be unmarked" {
  var app = app_after("e\t\t\t{clear}40\rm60 20 90 23 270 21\r\r")
  before = app.shaft
  screen = frame_after(edit app, "y100 130 300\r").text()
  expect screen.contains("310°: That point is measured") and screen.contains("100 130 300")
  expect app.shaft == before
  _ = frame_after(edit app, esc)
  _ = frame_after(edit app, "g310\rMy100 130 300\r")
  expect points_of(app)[2..] == [(300, :edge(20)), (330, :edge(23))]
}

// Mistakes in what's typed

test "a copy that's refused is explained, stays to be corrected, and leaves nothing to undo" {
  (line, reason) = each(
    ("20 100", "Type three angles: the stretch's start, its end, and where its start goes."),
    ("20 100 200.5", "An angle is a whole number of degrees, from 0 to 360."),
    ("20 100 361", "An angle is a whole number of degrees, from 0 to 360."),
    ("20 100 200 sideways", "Only the word back may follow the three angles."),
    ("110 190 20", "That stretch has no points to copy."),
  )
  var app = app_after(four_lifts())
  lines = frame_after(edit app, "y{line}\r").text().lines()
  expect lines[22] == reason and lines[23].contains("reverse): {line}")
  expect points_of(app) == first_lobe and app.cursor == 100
  _ = frame_after(edit app, esc)
  _ = frame_after(edit app, "u")
  expect points_of(app) == first_lobe[..3]
}

test "a refused copy can be corrected, and a blank line cancels" {
  expect points_of(app_after("{four_lifts()}y20 100\r 200\r")) == first_lobe + twin_lobe
  app = app_after("{four_lifts()}y \r")
  expect app.mode is :drawing and app.cursor == 100 and points_of(app) == first_lobe
}

// Any copy, against a slow model

// Retypes a stretch a degree at a time, as she used to. Returns none if the copy has to be refused.
fn retyped(lever: Lever, first: Int, last: Int, to: Int, way: Int) -> List<Point>? {
  var points = List.filled_by(full_turn, at => lever.point(at))
  var from = first, at = to, has_point = false
  loop {
    point = match lever.point(from) {
      :measured(radius) => Point.edge(radius)
      other => other
    }

    if point is not :free { has_point = true }
    if lever.point(at) is :measured(radius) {
      agrees = point == :edge(radius) or point == :lift(radius - lever.settings().base)
      if not agrees { return none }
    } else {
      points[at] = point
    }

    if from == last {
      return if has_point { points } else { none }
    }

    (from, at) = ((from + 1) % 360, (at + way + 360) % 360)
  }
}

test "a copy on any cam is the same as retyping it, changes nothing else, and is one undo" (
  seed: u64,
  first: Degree,
  length: Degree,
  to: Degree,
  is_back: Bool,
  swings: Bool,
) {
  sliding = random_shaft(seed, cams: 2)
  shaft = if swings { with_pivot(sliding, seed) } else { sliding }

  // A long stretch nearly always meets a measured point, so a shorter one is tried too.
  for (selected, last) in [(0, wrap(first + length / 4)), (1, wrap(first + length))] {
    var app = App { shaft, selected }
    _ = frame_after(edit app, "y{first} {last} {to}{if is_back { " back" } else { "" }}\r", (20, 8))
    expected = retyped(shaft.levers[selected], first, last, to, if is_back { -1 } else { 1 })
    if expected is some(points) {
      expect List.filled_by(full_turn, at => app.lever().point(at)) == points
      expect app.mode is :drawing and app.cursor == to
      expect app.shaft.levers[1 - selected] == shaft.levers[1 - selected]
      _ = frame_after(edit app, "u", (20, 8))
    } else {
      expect app.mode is :asking(_, _) and app.cursor == 0
    }

    expect app.shaft == shaft
  }
}
