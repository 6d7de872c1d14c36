// A Session runs the view with no terminal.
import extra/tui { Frame }
import ./helpers { cam_with }
import ./profile { Profile }
import ./units { Degree, wrap }

const up = "\x1b[A"
const left = "\x1b[D"

fn frame_after(edit app: App, keys: Str, size: (Int, Int) = (80, 24)) -> Frame {
  var session = ui.Session.new(size)
  session.send_keys(keys, uses_alt: false)
  session.render((edit provider) => with ui.View = edit provider { show(edit app) })
}

// Returns the text on the screen after these keys are typed into a new drawing.
fn screen_after(keys: Str) -> Text {
  var app = App.new()
  frame_after(edit app, keys).text()
}

fn app_with(points: [(Degree, Point)]) -> App { App { profile: Profile.of(cam_with(points)) } }

test "the cursor goes round the cam" { expect screen_after(left).contains("359°") }

test "a point that's marked as measured stays put" {
  screen = screen_after("{up}M{up}")
  expect screen.contains("radius 20.100") and screen.contains("That point is measured")
}

test "raising the lift raises the edge" {
  expect screen_after("\t{up}{up}").contains("radius 20.200  lift 0.200  + lift point")
}

test "a hollow only one degree wide is highlighted in both views, wherever it is" (at: Degree) {
  var app = app_with([(wrap(at - 1), :edge(20)), (at, :edge(19)), (wrap(at + 1), :edge(20))])
  frame = frame_after(edit app, "")
  expect frame.text().contains("The 8 mm roller can't follow {at}°")

  // That's a cell of the cam, a cell of the curve, and a mark on the axis.
  marks = ui.highlighted_text(frame).words().list().join("")
  expect marks.char_count() == 3 and marks.contains("!")
}

test "the views fit on a screen of any size" (
  points: List<(Degree, Point)>,
  columns: u8,
  rows: u8,
) {
  var app = app_with(points)
  _ = frame_after(edit app, "", (Int(columns), Int(rows)))
}
