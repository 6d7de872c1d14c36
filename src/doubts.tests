import ./app { App }
import ./helpers/cams { example, shaft_with_doubts }
import ./helpers/typing { clear, down, drawing, frame_after, screen_after }
import ./lever { Settings }
import ./saved
import ./shaft { Shaft }
import ./sheet
import ./timing
import ./timing_text

// What the screen says while a lever's base radius is in doubt. sheet.tests checks the page.

const small_cams =
  "m0 12 60 12 90 15 180 15 210 12\r\rnCam 2\rm0 12 120 12 150 16 240 16 270 12\r\r"

test "a lone cam is in doubt if it rests further from zero than its limit, either way" {
  (measurements, lowest): (Text, Text?) = each(
    ("0 18 60 18 90 24 180 24 210 18", "-2.000"),
    ("0 24 60 24 90 30 180 30 210 24", "4.000"),
    ("0 19.899", "-0.101"),
    ("0 20.101", "0.101"),
    ("0 19.9", none),
    ("0 20.1", none),
    ("", none),
  )
  screen = screen_after("m{measurements}\r")
  expect screen.contains("base radius") == (lowest is not none)
  if lowest is some(lift) {
    expect screen.contains("Cam 1's lowest lift is {lift}. Check")
  }
}

test "a rounded valley can put a correct base radius in doubt" {
  lines = screen_after("m0 26 60 26 120 20\r\r\t{drawing([(180, 6)])}").lines()
  expect lines.has("Cam 1's lowest lift is -0.129. Check its base radius with e.")
}

test "no cam of the example is in doubt" {
  expect not saved.decode(example).levers.any(lever => lever.is_in_doubt())
}

test "two small cams that jam aren't called clear" {
  var app = App.new()
  screen = frame_after(edit app, small_cams).text()
  expect not screen.contains("no timing conflicts")
  expect screen.contains(
    "Cam 2's lowest lift is -8.000. Check its base radius with e. 1 more in doubt."
  )
  expect not frame_after(edit app, "t").text().contains("keep their rule")
}

test "setting each base radius ends its warning, and then the conflict shows" {
  var app = App.new()
  _ = frame_after(edit app, small_cams)
  first = "Cam 1's lowest lift is -8.000. Go to it (c) and check its base radius with e."
  for (keys, line, pages_warn) in [
    (
      "",
      "Cam 2's lowest lift is -8.000. Check its base radius with e. 1 more in doubt.",
      [true, true],
    ),
    ("e\t{clear}12\r", first, [true, false]),
    ("ce\t{clear}12\r", "Cam 1 and Cam 2 conflict at 121–207°", [false, false]),
    ("u", "Cam 1's lowest lift is -8.000. Check its base radius with e.", [true, false]),
  ] {
    screen = frame_after(edit app, keys).text()
    expect screen.lines().has(line) and not screen.contains("no timing conflicts")
    expect screen.contains("base radius") == pages_warn[0]
    expect [0, 1].map(index => sheet.svg(app.shaft, index).contains("lowest lift")) == pages_warn
  }
}

test "a lever in doubt is named, and the timing is called clear only if there's none" (seed: u64) {
  (shaft, doubts) = shaft_with_doubts(seed)
  (count, pairs) = (doubts.count(doubt => doubt is not none), timing.pairs(shaft))
  has_conflict = pairs.any(pair => pair.has_conflict())
  for selected, own_doubt in doubts {
    var app = App { shaft, selected }
    screen = frame_after(edit app, "").text().words().list().join(" ")
    expect screen.contains("no timing conflicts")
      == (count == 0 and not has_conflict and not pairs.is_empty())
    expect screen.contains("conflict at") == has_conflict
    expect screen.contains("base radius with e.") == (count > 0)
    expect screen.contains("in doubt") == (count > 1)
    if count > 1 { expect screen.contains(" {count - 1} more in doubt.") }

    named = if own_doubt is none { doubts.find_where(doubt => doubt is not none) } else { selected }
    if named is some(index) and doubts[index] is some(lowest) {
      expect screen.contains("Cam {index}'s lowest lift is {lowest}.")

      // `e` sets up the cam on the screen, which would be the wrong one.
      expect screen.contains("Go to it (c)") == (index != selected)
    }
  }
}

test "the list clears a pair only if neither lever is in doubt" (seed: u64) {
  (shaft, doubts) = shaft_with_doubts(seed)
  for row, pair in timing.pairs(shaft) {
    var app = App { shaft }
    screen = frame_after(edit app, "t{down.repeat(row)}").text()
    is_sure = doubts[pair.first] is none and doubts[pair.second] is none
    expect screen.contains("keep their rule") == (is_sure and not pair.has_conflict())
    if timing_text.conflict(pair, shaft) is some(text) { expect screen.contains("│ {text}") }
  }
}

test "the warning can be read in full, with the longest name and every other warning" {
  name = each("Tens carry ".repeat(18) + "No", "x".repeat(200), "歯".repeat(66))
  var app = App { shaft: Shaft.new(Settings { name, base: 500 }) }
  keys = "m0 1\r\rnB\t{clear}1\rm0 3\r\rnC\t{clear}1\rm0 3\r\rcm"
  screen = frame_after(edit app, keys, save_failure: "it's full").text()
  warning = "{name}'s lowest lift is -499.000. Check its base radius with e. 2 more in doubt."
  expect screen.words().list().join("").contains(warning.replace(" ", ""))
  for text in ["B and C conflict", "Not saved", "then Enter"] { expect screen.contains(text) }
}
