import ./app { App }
import ./helpers/cams { pivoted }
import ./helpers/typing { clear, esc, frame_after, lobe, screen_after, set_lever }
import ./linkage { Arm, Linkage }
import ./units { Mm }

// Setting up a lever that swings, and reading it on the screen. swing.tests checks its geometry.

// Setting it up

test "a lever's settings are shown in full, undone, and passed on to a new cam" {
  var app = App.new()
  _ = frame_after(edit app, set_lever("1999.125", "1990.5", " Left"))
  swinging = app.lever().settings().linkage
  expect swinging == Linkage { arm: Arm { pivot: 1999.125, length: 1990.5 }, side: :left }
  for key in ["e", "n"] {
    lines = frame_after(edit app, key).text().lines()
    for (title, value) in [
      ("Pivot's distance from the shaft, in mm", " 1999.125 "),
      ("Arm, from pivot to roller, in mm", " 1990.5 "),
      ("Pivot's side, left or right", "  left "),
    ] {
      expect lines.any(line => line.contains(title) and line.contains(value))
    }

    _ = frame_after(edit app, "2\r")
  }

  expect app.shaft.levers.map(lever => lever.settings().linkage) == [swinging, swinging]
  _ = frame_after(edit app, set_lever("", " ", "left"))
  expect app.lever().settings().linkage == Linkage { side: :left }
  _ = frame_after(edit app, set_lever("50", "35", ""))
  expect app.lever().settings().linkage == pivoted(:right)
  _ = frame_after(edit app, "uu")
  expect app.lever().settings().linkage == swinging
}

test "a lever that can't be used is explained, and changes no setting" {
  var app = App.new()
  _ = frame_after(edit app, lobe + set_lever("50", "27"))
  expect app.mode is :drawing and app.lever().profile.cam.reach().least == 20

  before = app.shaft
  (keys, reason) = each(
    ("e2\t\t{clear}6\r", "from 21 to 49 mm."),
    ("nLock\t\t{clear}6\r", "from 21 to 49 mm."),
    (set_lever("50", "26.999", "left"), "from 20.001 to 49 mm."),
    (set_lever("26.5", "20"), "from 3.5 to 25.5 mm."),
    (set_lever("50", "2000"), "can't ride any radius."),
    (set_lever("50", ""), "or leave both blank."),
    (set_lever("", "35"), "or leave both blank."),
    (set_lever("2000.001", "2000"), "from 1 to 2,000 mm, with up to three decimals."),
    (set_lever("22", "0.999"), "from 1 to 2,000 mm"),
    (set_lever("50", "35", "top"), "side is left or right."),
  )
  screen = frame_after(edit app, keys).text()
  expect screen.contains(reason) and screen.contains("Esc cancel") and app.shaft == before
}

test "a point that the lever can't ride is refused, with the range that it can" {
  var app = App.new()
  _ = frame_after(edit app, set_lever("50", "35"))
  before = app.shaft
  for keys in ["m90 11.999", "m90 49.001", "\t\r29.001", "\r600", "m10 20 90 50"] {
    expect frame_after(edit app, "{keys}\r").text().contains("radii from 12 to 49 mm.")
    expect app.shaft == before
    _ = frame_after(edit app, esc)
  }

  radius = each(Mm(12), Mm(49))
  _ = frame_after(edit app, "m90 {radius}\r")
  expect app.lever().point(90) == :measured(radius)
}

// What the screen then shows

test "the reading has the arm's swing, just if the lever swings" {
  var app = App.new()
  expect not frame_after(edit app, lobe).text().contains("swing")
  _ = frame_after(edit app, set_lever("50", "35") + "e\t\t\t{clear}40\r")
  for (on_cam, lift, swing) in [
    (30, "0.000", "0.0"),
    (90, "2.902", "5.1"),
    (150, "6.000", "10.3"),
    (210, "3.931", "6.8"),
  ] {
    lines = frame_after(edit app, "g{on_cam + 40}\r").text().lines()
    expect lines[18].contains("lift {lift}")
    expect lines[19].starts_with("swing {swing}°  pivot 50 mm on the right  arm 35 mm ")
  }
}

test "a swing is negative inward, on either side, unless it rounds to nothing" {
  (radius, swing) = each(("17", "-5.6"), ("19.999", "0.0"))
  screen = screen_after(set_lever("50", "35", each("left", "right")) + "m0 {radius}\r")
  expect screen.contains("swing {swing}°")
}

test "the longest swing and settings can be read at 80 by 24, beside a lift that's missed" {
  var app = App.new()
  keys = "e\t{clear}400\t\t{clear}200\rm100 400 101 1 102 400\r\rg301\rM\t\r-399\rss"
  screen = frame_after(edit app, set_lever("1999.125", "1998.125") + keys).text()
  expect screen.contains("301° (101° on the cam)  radius ") and screen.contains("drawn as -399.000")
  expect screen.contains("°  pivot 1999.125 mm on the right  arm 1998.125 mm ")
  expect screen.contains("step 0.01 mm")
}

test "a conflict comes and goes with the side of a pivot, beside a lever that slides" {
  var app = App.new()
  up_above_3 = "e\t\t\t\t{clear}3\r"
  _ = frame_after(edit app, "{lobe}{up_above_3}nLock\rm0 20 200 20 230 26 260 26 290 20\r\rc")
  for (keys, line) in [
    ("", "There are no timing conflicts."),
    (set_lever("50", "35", "left"), "There are no timing conflicts."),
    (set_lever("50", "35", "right"), "Cam 1 and Lock conflict at 212–214°"),
    ("u", "There are no timing conflicts."),
  ] {
    expect frame_after(edit app, keys).text().lines().has(line)
  }
}
