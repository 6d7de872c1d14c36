// A Session runs the view with no terminal.

const up = "\x1b[A"
const left = "\x1b[D"

// Returns the text on the screen after these keys are typed.
fn screen_after(keys: Str) -> Text {
  var app = App.new(), session = ui.Session.new((80, 24))
  session.send_keys(keys)
  frame = session.render((edit provider) => with ui.View = edit provider { show(edit app) })
  frame.text()
}

test "the cursor goes round the cam" { expect screen_after(left).contains("359°") }

test "a point that's marked as measured stays put" {
  screen = screen_after("{up}M{up}")
  expect screen.contains("radius 20.100") and screen.contains("That point is measured")
}

test "raising the lift raises the edge" {
  expect screen_after("\t{up}{up}").contains("radius 20.200  lift 0.200  lift point")
}
