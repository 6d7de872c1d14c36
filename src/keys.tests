import ./helpers/cams { random_shaft }
import ./helpers/typing {
  app_after, down, drawing, esc, frame_after, left, lobe, points_of, right, screen_after, up,
}
import ./lever { Settings }
import ./units { wrap }

// The keys that turn the shaft and draw on a cam, the questions that they ask, and their list.

// Keys that draw on a cam, or move along it from point to point.
const drawing_keys: List<Text> = [
  up,
  down,
  left,
  right,
  "\x1b[6~",
  "\t",
  "[",
  "]",
  "<",
  ">",
  ".",
  "x",
  "M",
  "u",
  "r",
  "\r3\r{esc}",
  "m10 19\r{esc}",
]

// Turning and drawing

test "the cursor goes round the cam" { expect screen_after(left).contains("359°") }

test "the shaft turns by 10° with Shift and an arrow, or with PgUp and PgDn" {
  (shift_right, shift_left, page_down, page_up) = ("\x1b[1;2C", "\x1b[1;2D", "\x1b[6~", "\x1b[5~")
  for key in [shift_right, page_down] { expect app_after(key).cursor == 10 }
  for key in [shift_left, page_up] { expect app_after(key).cursor == 350 }
}

test "Delete erases a point" {
  var app = App.new()
  expect frame_after(edit app, "{up}\x1b[3~").text().contains("radius 20.000")
  expect points_of(app) == []
}

test "the step goes round 1, 0.01 and 0.1 mm, and an arrow moves a point by it" {
  for (keys, step) in [("s", "1"), ("ss", "0.01"), ("sss", "0.1")] {
    expect screen_after(keys).contains("step {step} mm")
  }

  expect screen_after("ss{up}").contains("radius 20.010")
}

test "raising the lift raises the edge" {
  expect screen_after("\t{up}{up}").contains("radius 20.200  lift 0.200  + lift point")
}

test "a rise is drawn by pinning, typing, nudging and sliding" {
  var app = App.new()
  _ = frame_after(edit app, "\t.g90\r\r5\rs{up}>>[")
  expect app.cursor == 0 and app.lever().profile.cam.points[0] == :lift(0)
  expect app.lever().profile.cam.points[92] == :lift(6)
    and app.lever().profile.outline.radius(92) == 26
  _ = frame_after(edit app, "]x")
  expect app.lever().profile.outline.radius(92) == 20
}

test "pinning a point can move the edge nearby, even between measurements" {
  expect app_after(lobe).lever().radius(95) == 23.973
  expect app_after("{lobe}g80\r.").lever().radius(95) == 23.25
}

test "a lift that's drawn in a gap can move the edge between the measurements next to it" {
  var app = app_after("m0 20 60 20 120 26 300 20\r\r")
  expect app.lever().radius(100) == 24.8
  _ = frame_after(edit app, "\t{drawing([(180, 6)])}")
  expect app.lever().radius(100) == 23.429
}

test "a point doesn't slide onto another, and the shaft then stays where it is" {
  var app = App.new()
  lines = frame_after(edit app, "{up}{right}{up}<").text().lines()
  expect lines.has("Another point is in the way.") and app.cursor == 1
}

test "a key that has nothing to work on says so, and leaves the cam as it was" {
  (keys, notice) = each(
    ("]", "This cam has no points yet."),
    ("t", "There's no other cam to compare with."),
    ("Dy", "That's the only cam on the shaft."),
    ("u", "There's nothing to undo."),
    (">", "There's no point here."),
  )
  var app = App.new()
  expect frame_after(edit app, keys).text().lines().has(notice)
  expect app.shaft == App.new().shaft
}

test "the keys do the same to a cam wherever it's mounted, and nothing to the others" (
  seed: u64,
  choices: [u8; 10],
) {
  shaft = random_shaft(seed, cams: 2)
  settings = shaft.levers[1].settings()
  var mounted = App { shaft, selected: 1, cursor: settings.phase }
  var upright = App { shaft, selected: 1 }
  upright.shaft.configure(1, Settings { ..settings, phase: 0 })

  keys = "]" + choices.map(choice => drawing_keys[choice % drawing_keys.size]).join("")
  _ = frame_after(edit mounted, keys, (20, 8))
  _ = frame_after(edit upright, keys, (20, 8))
  expect mounted.lever().profile == upright.lever().profile
  expect mounted.cursor == wrap(upright.cursor + settings.phase)
  expect mounted.shaft.levers[0] == shaft.levers[0]
}

// Questions

test "a mistyped answer is explained" {
  expect screen_after("g12.5\r").contains("a whole number of degrees")
  expect screen_after("\r501\r").contains("outside 1 to 500 mm")
  expect screen_after("\t\r-20\r").contains("outside 1 to 500 mm")
}

test "leaving any question changes nothing, and says so if something was typed" (
  numbers: List<u8>,
) {
  var app = App.new()
  typed = numbers.first_items(4).map(number => "{number} ").join("")
  screen = frame_after(edit app, "{each("g", "\r", "\t\r", "m", "y")}{typed}{esc}").text()
  expect app.mode is :drawing and app.shaft == App.new().shaft and app.cursor == 0
  expect screen.contains("wasn't entered") == not numbers.is_empty()
}

// The list of keys

test "the list of keys opens and closes" {
  expect screen_after("?").contains("the roller can't follow")
  expect screen_after("?{esc}{up}").contains("radius 20.100")
}

test "the list of keys has the copy, and fits at 80 by 24" {
  screen = screen_after("?")
  expect screen.contains("y            Copy a stretch")
  for line in help.lines() { expect screen.contains(line) }
}
