import ./helpers/cams { example, pivoted, random_shaft }

test "a shaft reads back as it was" (cams: List<(Settings, List<Change>, Rule)>) {
  var shaft = Shaft.new(Settings { name: "First" })
  for (settings, changes, rule) in cams.first_items(3) {
    shaft.add(settings) catch _ { continue }
    index = shaft.levers.size - 1
    shaft.set_rule(index / 2, index, rule)
    for change in changes.first_items(6) {
      shaft.redraw(index, [change]) catch _ {}
    }
  }

  expect decode(encode(shaft)) == shaft
}

test "cams with many points read back, and so does every pair's rule" (
  seed: u64,
  rules: [Rule; 3],
) {
  var shaft = random_shaft(seed, cams: 3)
  for index, (first, second) in [(0, 1), (0, 2), (1, 2)] {
    shaft.set_rule(first, second, rules[index])
  }

  expect decode(encode(shaft)) == shaft
}

const sound = """
  \{"cams": [
    \{"name": "A", "base": 20, "roller": 8, "phase": 0, "clearance": 0.1, "points": [
      \{"angle": 10, "point": \{"measured": 21.125}}, \{"angle": 90, "point": \{"lift": 4}}]},
    \{"name": "B", "base": 20, "roller": 8, "phase": 0, "clearance": 0.1, "points": []}],
   "rules": [\{"first": "A", "second": "B", "rule": "independent"}]}
  """

test "a file that was written by hand is read" {
  shaft = decode(sound)
  expect shaft.levers[0].point(10) == :measured(21.125) and shaft.rules[1] == [:independent]
}

test "a file is refused if reading it would change or drop anything" {
  (part, damaged) = each(
    ("21.125", "21.1255"),
    ("21.125", "0"),
    (`"angle": 90`, `"angle": 10`),
    (`"angle": 90`, `"angle": 360`),
    (`"lift": 4`, `"lift": -20`),
    (`"name": "B"`, `"name": "a"`),
    (`"name": "B"`, `"name": "../B"`),
    (`"second": "B"`, `"second": "C"`),
    (`"rules": [`, `"rules": [{"first": "a", "second": "B", "rule": "apart"}, `),
    (`"first": "A", "second": "B"`, `"first": "B", "second": "A"`),
    (`"first": "A"`, `"first": "B"`),
    (`"phase": 0,`, `"phase": 0, "phase": 5,`),
    (`"rules"`, `"newer": 1, "rules"`),
  )
  expect decode(sound.replace(part, damaged)) fails Invalid { .. }
  expect decode(`{"cams": []}`) fails Invalid { .. }
}

test "an older shaft opens with sliding levers, and is saved as it was" {
  shaft = decode(example)
  expect shaft.levers.all(lever => lever.settings().linkage == Linkage { arm: none, side: :right })
  expect encode(shaft).bytes == example
}

// Returns the sound file, with a pivot on the left for the cam that has this name.
fn swinging_file(name: Str) -> Text {
  member = `"name": "` + name + `", `
  sound.replace(member, member + `"arm": {"pivot": 50, "length": 35}, "side": "left", `)
}

test "a swinging lever is read, and saved again" {
  shaft = decode(swinging_file("A"))
  expect shaft.levers.map(lever => lever.settings().linkage) == [pivoted(:left), Linkage {}]
  expect decode(encode(shaft)) == shaft
}

test "a file is refused if a lever is incomplete, or can't ride its cam" {
  (name, part, damaged) = each(
    ("A", "21.125", "49.001"),
    ("A", `"lift": 4`, `"lift": -8.001`),
    ("A", `"base": 20`, `"base": 11.999`),
    ("B", `"base": 20`, `"base": 11.999`),
    ("B", `, "length": 35`, ""),
    ("B", `"pivot": 50`, `"pivot": 2001`),
    ("B", "left", "above"),
  )
  expect decode(swinging_file(name).replace(part, damaged)) fails Invalid { .. }
}
