// However long the cams' names are, the timing rules and the conflicts can still be read.
import unicode
import extra/tui { Frame }
import ./app { App }
import ./cam { Change }
import ./helpers/read_back { between }
import ./helpers/typing { app_after, clear, down, drawing, frame_after }
import ./lever { Settings }
import ./shaft { Rule, Shaft }
import ./stretches
import ./timing
import ./timing_text

// Returns the keys that draw a lever that's up from 10° after `start` to 110° after it.
fn hump(start: Int) -> Text { drawing([(start, 0), (start + 60, 3), (start + 120, 0)]) }

// Returns the lines inside the list's dialog, which is 76 columns wide and in the middle.
fn dialog_lines(frame: Frame) -> List<Text> {
  var lines = List<Text>()
  for line in frame.text().cut_text("Timing rules").1?.lines() else panic("it isn't open") {
    var inside = "", column = -(frame.columns - 76) / 2
    for char in line.chars {
      if column == 0 and char == '╰' and not lines.is_empty() { return lines[1..] }
      if 2 <= column < 74 { inside.push_char(char) }
      column += unicode.char_width(char)
    }

    lines.push(inside.trim())
  }

  panic("it has no bottom")
}

// Returns whether these lines have all of the text, wherever it's wrapped.
fn spells(lines: [Text], text: Str) -> Bool {
  lines.join("").replace(" ", "").contains(text.replace(" ", ""))
}

// A name of any length, made of words of any length. Some of those wrap very badly.
data LongName { bytes: u8, word: u8, is_wide: Bool }

fn LongName.ending_in(self, last: Int) -> Text {
  word = (if @is_wide { "歯" } else { "x" }).repeat(80 - Int(@word) % 80)
  "{"{word} ".repeat(100).first_bytes(199 - Int(@bytes) % 200)}{last}"
}

// Makes a shaft whose levers all have these many lobes, each 3° after the one before it.
fn shaft_of_lobes(names: [Text], lobes: Int, rule: Rule) -> Shaft {
  var shaft = Shaft.new(Settings { name: names[0] })
  lifts = List.filled_by(lobes * 2, step => {
    Change.place(step * 180 / lobes, :lift(if step % 2 == 0 { 0 } else { 0.2 }))
  })

  for index, name in names {
    settings = Settings { name, roller: 0.1, phase: index * 3 }
    if index == 0 { shaft.configure(0, settings) } else { shaft.add(settings) }
    shaft.redraw(index, lifts)
    for first in 0..index { shaft.set_rule(first, index, rule) }
  }

  shaft
}

// Returns the words that tell a rule from the others, and the whole of it.
fn wording(rule: Rule, a: Str, b: Str) -> (Text, Text) {
  match rule {
    :apart => ("are never up together", "{a} and {b} are never up together")
    :first_within_second => ("is up only while", "{a} is up only while {b} is")
    :second_within_first => ("is up only while", "{b} is up only while {a} is")
    :independent => ("are independent", "{a} and {b} are independent")
  }
}

test "a name is shortened only as far as it has to be" {
  long = "Counter register carry (Brunsviga 13), second from the left"
  var app = app_after("\t{hump(20)}n{long}\r{hump(20)}")
  expect frame_after(edit app, "", (100, 24))
    .text()
    .contains("Cam 1 and {long} conflict at 30–130°")
  expect frame_after(edit app, "").text().contains("Cam 1 and {long[..49]}… conflict at 30–130°")
  expect dialog_lines(frame_after(edit app, "t"))[0]
    == "× Cam 1 and {long[..36]}… are never up together"
}

test "each rule of two cams with long names can be read, with its verdict" {
  (a, b): (Text, Text) = each(
    ("Tens carry lever, left carriage", "Tens carry lever, right carriage"),
    ("x".repeat(199) + "A", "x".repeat(199) + "B"),
  )
  var app = app_after("e{clear}{a}\r\t{hump(20)}n{b}\r{hump(160)}")
  for (key, in_row, rule, verdict) in [
    ("t", "are never up together", "{a} and {b} are never up together", "keep their rule"),
    (" ", "is up only while", "{a} is up only while {b} is", "conflict at 30–130°"),
    (" ", "is up only while", "{b} is up only while {a} is", "conflict at 170–270°"),
    (" ", "are independent", "{a} and {b} are independent", "keep their rule"),
  ] {
    lines = dialog_lines(frame_after(edit app, key))
    expect lines[0].contains(in_row) and spells(lines, rule) and spells(lines, verdict)
  }
}

test "a conflict between two cams with long names is warned of, though they're out of sight" {
  (a, b): (Text, Text) = each(
    ("Counter register carry (Brunsviga 13)", "Result register carry (Brunsviga 13)"),
    ("x".repeat(199) + "A", "x".repeat(199) + "B"),
  )
  var app = app_after("nB\rnC\rnD\r\tn{a}\r{hump(20)}n{b}\r{hump(20)}c")
  expect app.selected == 0 and frame_after(edit app, "").text().contains("conflict at 30–130°")
}

test "no names hide a rule, a verdict or a conflict, in any window from 80 by 24 up" (
  drawn: [LongName; 6],
  cams: u8,
  lobes: u8,
  rule: Rule,
  row: u8,
  extra: (u8, u8),
) {
  names = List.filled_by(6 - Int(cams) % 5, index => drawn[index].ending_in(index))
  shaft = shaft_of_lobes(names, 1 + Int(lobes) % 4, rule)
  pairs = timing.pairs(shaft)
  conflicting = pairs.filter(pair => pair.has_conflict())
  for size in [(80, 24), (80 + Int(extra.0), 24 + Int(extra.1) % 16)] {
    var app = App { shaft }
    screen = frame_after(edit app, "", size, save_failure: "it's full").text()
    if conflicting.first() is some(pair) {
      places = stretches.describe(at => pair.conflicts[at]) else panic("it has a conflict")
      expect screen.contains(" conflict at {places.cut(',').0}")
      expect screen.contains("{conflicting.size} pairs conflict") == (conflicting.size > 1)
    }

    selected = Int(row) % pairs.size
    frame = frame_after(edit app, "t{down.repeat(selected)}", size, save_failure: "it's full")
    (lines, pair) = (dialog_lines(frame), pairs[selected])
    rows = lines[..lines.find("") else panic("there's a gap below the list")]
    (phrase, sentence) = wording(rule, names[pair.first], names[pair.second])
    expect not rows.is_empty() and rows.all(line => line.contains(phrase))
    expect spells(lines, sentence)

    places = stretches.describe(at => pair.conflicts[at])
    expect spells(lines, places.map(text => "conflict at {text}") else "keep their rule")
    expect frame.text().contains("Not saved") and spells(lines, "close")
  }
}

test "the longest names can be read however they wrap, even above dozens of conflicts" {
  (word, lobes) = each((1, 60), (35, 1), (36, 1), (37, 12), (71, 12), (72, 1), (80, 60))
  names = List.filled_by(6, index => {
    LongName { bytes: 0, word: u8(80 - word), is_wide: false }.ending_in(index)
  })

  var app = App { shaft: shaft_of_lobes(names, lobes, :first_within_second) }
  frame = frame_after(edit app, "t", save_failure: "full")
  places = timing_text.places(timing.pairs(app.shaft)[0]) else panic("it has a conflict")
  expect places.count("°") == lobes and frame.text().contains("Not saved")
  expect spells(
    dialog_lines(frame),
    "{names[0]} is up only while {names[1]} is. These two conflict at {places}",
  )
}

test "letters that join, or take no room, don't hide a rule or a conflict either" {
  letter = each(
    "e\u{301}",
    "\u{301}e",
    "❤\u{fe0f}",
    "\u{fe0f}❤",
    "👩\u{200d}🔧",
    "🇩",
    "\u{600}",
    "x\u{200b}",
    "\u{1f3fb}",
    "\u{93f}",
    "x\u{ad}",
    "x\u{a0}",
  )
  names = List.filled_by(6, index => letter.repeat(200 / letter.size - index))
  var app = App { shaft: shaft_of_lobes(names, 2, :apart) }
  expect frame_after(edit app, "").text().contains("conflict at 49–134°")

  list = between(frame_after(edit app, "t").text(), "Timing rules", "escape close")
  rows = list.lines().filter(line => line.contains("│ × "))
  expect not rows.is_empty() and rows.all(row => row.contains("are never up together"))
  expect list.contains("conflict at 49–134°")
}
