import ./app { App }
import ./helpers/typing { down, drawing, esc, frame_after, left, screen_after }

// How timing conflicts are shown, and the list of rules. timing.tests checks finding them.

// Returns the keys that draw a lever that rises from `start`, and is down again 90° later.
fn pulse(start: Int) -> Text { drawing([(start, 0), (start + 45, 2), (start + 90, 0)]) }

test "a conflict is shown on both levers, until their rule is changed" {
  var app = App.new()
  screen = frame_after(edit app, "\t{pulse(0)}nLock\r{pulse(60)}").text()
  expect screen.contains("Cam 1 and Lock conflict at 69–81°")
  expect screen.lines().count(line => line.contains("■") and line.contains("×")) == 2

  screen_with_rules = frame_after(edit app, "t ").text()
  expect screen_with_rules.contains("× Cam 1 is up only while Lock is")
  expect frame_after(edit app, "  {esc}{left}").text().contains("no timing conflicts")
}

test "conflicts are counted even if their levers are out of sight" {
  var keys = "\t\r1\rnB\r\r1\rnC\r\r1\r"
  for number in 0..10 { keys.add("nIdle {number}\r") }
  screen = screen_after(keys)
  expect screen.contains("3 pairs conflict") and not screen.contains("×")
}

test "of several conflicts, the selected lever's is named, and the list has them all" {
  var app = App.new()
  screen = frame_after(edit app, "\t{pulse(0)}nB\r{pulse(60)}nC\r{pulse(120)}").text()
  expect screen.contains("2 pairs conflict (t lists them). B and C conflict at 129–141°")

  list = frame_after(edit app, "t").text()
  expect list.contains("× Cam 1 and B are") and list.contains("× B and C are")
  expect list.contains("  Cam 1 and C are") and list.contains("│ Cam 1 and B conflict at 69–81°")
  expect frame_after(edit app, down).text().contains("keep their rule at every degree")

  // Each rule is worded as it's checked, and only the chosen pair's is changed.
  _ = frame_after(edit app, down)
  for (rule, conflict) in [
    ("× B is up only while C is", "│ B and C conflict at 69–128°"),
    ("× C is up only while B is", "│ B and C conflict at 142–201°"),
    ("  B and C are independent", "keep their rule"),
    ("× B and C are never up together", "│ B and C conflict at 129–141°"),
  ] {
    dialog = frame_after(edit app, " ").text()
    expect dialog.contains(rule) and dialog.contains(conflict)
    expect app.shaft.rules[1] == [:apart] and app.shaft.rules[2][0] is :apart
  }
}
