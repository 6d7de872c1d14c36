// Undo and redo. copying.tests has the undoing of a copy.
import extra/term_ui as ui
import ./app { App }
import ./helpers/typing { esc, frame_after, key_choices, screen_after, up }
import ./shaft { Shaft }
import ./view

test "every kind of change is undone and redone" {
  var app = App.new()
  var versions: List<Shaft> = [app.shaft]
  for keys in ["m10 21 20 22\r\r", "M", ">", "nLock\r", "t {esc}", "e2\r", "cDy"] {
    _ = frame_after(edit app, keys)
    versions.push(app.shaft)
  }

  for _, version in reverse versions {
    expect app.shaft == version
    _ = frame_after(edit app, "u")
  }

  for version in versions {
    expect app.shaft == version
    _ = frame_after(edit app, "r")
  }
}

test "an undo goes to the place that changed, and a new change ends the redos" {
  expect screen_after("g40\r{up}{up}g200\ru").contains("40°  radius 20.100")
  expect screen_after("{up}u{up}{up}r").contains("nothing to redo")
}

test "any keys at all can be undone" (choices: List<u8>) {
  var app = App.new(), session = ui.Session.new((80, 24))
  for choice in choices.first_items(40) {
    _ = session.render((edit provider) => with ui.View = edit provider {
      view.show(edit app, none)
    })

    events = session.active_events()
    if choice >= 128 {
      session.send_event(events[choice % events.size])
    } else {
      session.send_keys(key_choices[choice % key_choices.size], uses_alt: false)
    }
  }

  for _ in 0..200 { app.undo() }
  expect app.shaft == App.new().shaft
}
