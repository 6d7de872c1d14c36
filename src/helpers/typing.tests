// Types into the interface, and spells out the keys for common jobs.
import extra/term_ui as ui
import extra/tui { Frame }
import ../app { App }
import ../cam { Point }
import ../units { Mm, full_turn }
import ../view

pub const up = "\x1b[A"
pub const down = "\x1b[B"
pub const left = "\x1b[D"
pub const right = "\x1b[C"
pub const esc = "\x1b"
pub const clear = "\x15"  // Ctrl-U empties a field.

// Types the keys, and returns the screen. A Session runs the view with no terminal.
pub fn frame_after(
  edit app: App,
  keys: Str,
  size: (Int, Int) = (80, 24),
  save_failure: Text? = none,
) -> Frame {
  var session = ui.Session.new(size)
  session.send_keys(keys, uses_alt: false)
  session.render((edit provider) => with ui.View = edit provider {
    view.show(edit app, save_failure)
  })
}

pub fn app_after(keys: Str) -> App {
  var app = App.new()
  _ = frame_after(edit app, keys)
  app
}

// Returns the text on the screen after these keys are typed into a new drawing.
pub fn screen_after(keys: Str) -> Text {
  var app = App.new()
  frame_after(edit app, keys).text()
}

// Returns the points of the cam on the screen, by the shaft's angles.
pub fn points_of(app: App) -> List<(Int, Point)> {
  List.filled_by(full_turn, at => (at, app.lever().point(at))).filter(it => it.1 is not :free)
}

// Returns the keys that draw each value at its angle, in the view that's being drawn on.
pub fn drawing(values: [(Int, Mm)]) -> Text {
  values.map(((at, value)) => "g{at}\r\r{value}\r").join("")
}

// Returns the keys that set up the lever on the screen.
pub fn set_lever(pivot: Str, arm: Str, side: Str = "right") -> Text {
  "e\t\t\t\t\t{clear}{pivot}\t{clear}{arm}\t{clear}{side}\r"
}

// The keys that measure a lobe 6 mm high.
pub const lobe = "m0 20 60 20 120 26 180 26 240 20\r\r"

// Whole answers are among these, since random letters would rarely get past a question.
pub const key_choices: List<Text> = [
  "\x1b[A", "\x1b[B", "\x1b[C", "\x1b[D", "\x1b[6~", "\t", "\r", "\x1b", "[", "]", "<", ">", ".",
  "x", "s", "c", "t", " ", "?", "\r3\r", "\r25\r", "m1 22\r\r", "m10 19\r\r",
  "e\t\x1512\t\x1530\t\x152\r", "nA\r", "nB\r", "e\t\t\t\t\t\x1550\t\x1535\r",
  "e\t\t\t\t\t\t\t\x15left\r", "y0 10 1\r", "y0 10 20 back\r", "y350 20 100\r",
]
