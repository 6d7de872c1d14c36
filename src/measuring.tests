import ./app { App }
import ./cam { Point }
import ./helpers/cams { cam_with, shaft_with }
import ./helpers/typing { esc, frame_after, key_choices, screen_after, up }
import ./units { Degree, Mm }

// Entering measured points, which then stay where they are.

// Typing and pasting them

test "measurements are typed one after another, or pasted together" {
  var app = App.new()
  _ = frame_after(edit app, "m0 20\r10 20.5\r\x1b[200~20\t21.125\r\n30\t22\r\n\x1b[201~\r\r")
  expect app.mode is :drawing and app.cursor == 30
  expect app.lever().profile.cam.points.filter(point => point is not :free)
    == [:measured(20), :measured(20.5), :measured(21.125), :measured(22)]
}

test "the prompt for measurements names the key that enters them" {
  expect screen_after("m0 21 90 25").contains("then Enter: 0 21 90 25")
  expect screen_after("m0 21 90 25{esc}").contains("wasn't entered")
}

test "a full turn of measurements may end at 360°, if it closes" {
  expect screen_after("m0 21 180 25 360 21\r").contains("0°  radius 21.000  lift 1.000  ◆ measured")
  expect screen_after("m0 21 180 25 360 21.001\r").contains("0°: That point is measured")
}

test "a pasted table with blank radii doesn't have its angles taken for radii" {
  var app = App.new()
  screen = frame_after(edit app, "m\x1b[200~0\t20\r20\t\r30\t\r40\t22\r\x1b[201~\r").text()
  expect app.shaft == App.new().shaft
  expect screen.contains("one angle and one radius")
}

// Every number here would do as an angle or as a radius, so only its row says which it is.
test "a pasted table is taken row by row, or not at all" (widths: [u8; 4], is_regular: Bool) {
  var rows = List<Text>(), expected = List<(Degree, Point)>(), is_two_columns = true
  for row, width in widths {
    cells = if is_regular and width % 5 != 0 { 2 } else { Int(width % 5) }
    rows.push(List.filled_by(cells, cell => "{10 + row * 10 + cell}").join("\t"))
    if cells == 2 { expected.push((10 + row * 10, :measured(Mm(11 + row * 10)))) }
    if cells is not 0 | 2 { is_two_columns = false }
  }

  // A line by itself may have several pairs, so there are always two rows or more.
  pasted = (["5\t20"] + rows + ["90\t20"]).join(each("\r", "\n", "\r\n"))
  expected = if is_two_columns { expected + [(5, :measured(20)), (90, :measured(20))] } else { [] }
  var app = App.new()
  _ = frame_after(edit app, "m\x1b[200~{pasted}\x1b[201~\r", (20, 8))
  expect app.lever().profile.cam.points == cam_with(expected).points
}

test "only a point on the edge can be marked as measured" {
  lines = screen_after(each("M", "\t{up}M")).lines()
  expect lines.has("Only a point on the edge can be marked as measured.")
}

// A measured point never moves

test "a point that's marked as measured stays put" {
  screen = screen_after("{up}M{up}")
  expect screen.contains("radius 20.100") and screen.contains("That point is measured")
}

test "a batch that would move a measured point is refused whole" {
  var app = App.new()
  screen = frame_after(edit app, "m10 21\r5 22 10 23\r").text()
  expect screen.contains("10°: That point is measured") and screen.contains("5 22 10 23")
  expect app.lever().profile.cam.points[5] is :free
    and app.lever().profile.cam.points[10] == :measured(21)
}

test "no key moves a measured point, short of taking its mark off" (choices: List<u8>) {
  var app = App {
    shaft: shaft_with([(0, :measured(21)), (2, :measured(21.5)), (10, :measured(24))]),
  }

  for choice in choices.first_items(25) {
    before = app.shaft
    _ = frame_after(edit app, key_choices[choice % key_choices.size])
    for index, lever in before.levers {
      for at, point in lever.profile.cam.points {
        if point is :measured(radius) {
          now = app.shaft.levers[index].profile
          expect now.cam.points[at] == point and now.outline.radius(at) == radius
        }
      }
    }
  }
}
