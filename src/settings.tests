import ./app { App }
import ./helpers/cams { example }
import ./helpers/typing { app_after, clear, esc, frame_after, screen_after }
import ./lever { Settings }
import ./linkage { Linkage }
import ./saved
import ./shaft { Shaft }

// Adding, setting up and removing a cam. swinging_lever.tests has the settings of its pivot.

test "a cam is added, set up, chosen and removed" {
  var app = App.new()
  screen = frame_after(edit app, "nLock\t{clear}15\t{clear}6\t{clear}30\rm10 17\r\r").text()
  expect app.lever().settings() == Settings { name: "Lock", base: 15, roller: 6, phase: 30 }
  expect screen.contains("40° (10° on the cam)  radius 17.000  lift 2.000  ◆ measured")

  _ = frame_after(edit app, "cD{esc}")
  expect app.lever().name == "Cam 1" and app.shaft.levers.size == 2
  _ = frame_after(edit app, "Dy")
  expect app.lever().name == "Lock" and app.shaft.levers.size == 1
}

test "each field of the settings is taken from its own line" {
  var app = App.new()
  _ = frame_after(edit app, "e{clear}Lock\t{clear}15.5\t{clear}6.25\t{clear}30\t{clear}0.125\r")
  expect app.lever().settings()
    == Settings { name: "Lock", base: 15.5, roller: 6.25, phase: 30, clearance: 0.125 }
  expect screen_after("e\t\t\t\t{clear}-1\r").contains("a lever is up is from 0 to 500 mm")
}

test "settings that are opened and accepted stay as they were" (generated: Settings) {
  // A lever that can't ride its base radius is never on a shaft, so that one slides.
  is_in_reach = generated.linkage.reach(generated.roller).has(generated.base)
  linkage = if is_in_reach { generated.linkage } else { Linkage { ..generated.linkage, arm: none } }
  settings = Settings { ..generated, linkage }
  var app = App { shaft: Shaft.new(settings) }
  _ = frame_after(edit app, "e\r", (20, 8))
  expect app.mode is :drawing
  expect app.lever().settings() == Settings { ..settings, name: settings.name.trim() }
}

test "settings that can't be used are explained, and stay open" {
  (keys, reason) = each(
    ("n\r", "needs a short name"),
    ("n../x\r", "no slashes"),
    ("ncam 1\r", "Another cam has that name"),
    ("e\t\t{clear}0\r", "from 0.1 to 500 mm"),
    ("\t\r-5\re\t{clear}3\r", "With that base radius"),
  )
  screen = screen_after(keys)
  expect screen.contains(reason) and screen.contains("Esc cancel")
}

test "the cam that's removed is the one that's named, and undo brings back its rules" {
  var app = App { shaft: saved.decode(example) }
  expect frame_after(edit app, "CD").text().contains("Hammer will be taken off")
  _ = frame_after(edit app, "y")
  expect app.shaft.levers.map(lever => lever.name) == ["Carry", "Lock"]
  _ = frame_after(edit app, "u")
  expect app.shaft == saved.decode(example) and app.lever().name == "Hammer"
  _ = frame_after(edit app, "r")
  expect app.shaft.levers.size == 2 and app.lever().name == "Lock"
}

test "the y that removes a cam doesn't start a copy" {
  app = app_after("nLock\rDy")
  expect app.mode is :drawing and app.shaft.levers.size == 1
}
