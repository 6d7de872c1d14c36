import ./helpers/cams { pivoted }
import ./linkage { Arm, Linkage, Reach }

test "new settings turn the cam on the shaft, and leave its measurements alone" {
  var shaft = Shaft.new(Settings { name: "Carry" })
  shaft.redraw(0, [:place(0, :measured(25)), :place(180, :measured(20))])
  shaft.configure(0, Settings { name: "carry", base: 18, roller: 4, phase: 30 })
  lever = shaft.levers[0]
  expect lever.profile.cam.points[0] == :measured(25) and lever.point(30) == :measured(25)
  expect lever.lift(30) == 7 and lever.lift(210) == 2
}

test "two cams can't share a name, and the last can't be removed" {
  var shaft = Shaft.new(Settings { name: "Carry" })
  expect shaft.add(Settings { name: "CARRY" }) fails :name_taken
  shaft.add(Settings { name: "Lock" })
  expect shaft.configure(1, Settings { name: "Carry" }) fails :name_taken
  shaft.remove(0)
  expect shaft.remove(0) fails :last_cam
  expect shaft.levers[0].name == "Lock"
}

test "removing a cam leaves the others' rules as they were" (rules: [Rule; 10]) {
  var shaft = Shaft.new(Settings { name: "0" })
  for second in 1..5 {
    shaft.add(Settings { name: "{second}" })
    for first in 0..second {
      shaft.set_rule(first, second, rules[second * (second - 1) / 2 + first])
    }
  }

  (before, removed) = (copy shaft.rules, each(0, 2, 4))
  shaft.remove(removed)
  kept = [0, 1, 2, 3, 4].filter(index => index != removed)
  for second in 0..4 {
    for first in 0..second {
      expect shaft.rules[second][first] == before[kept[second]][kept[first]]
    }
  }
}

test "a batch is made in order, or not at all" {
  var shaft = Shaft.new(Settings { name: "Carry" })
  shaft.redraw(0, [:place(5, :edge(21)), :slide(5, 6), :place(5, :measured(22))])
  expect shaft.levers[0].point(5) == :measured(22) and shaft.levers[0].point(6) == :edge(21)

  before = copy shaft
  expect shaft.redraw(0, [:place(7, :measured(23)), :place(7, :measured(24))]) fails RefusedChange {
    reason: :measured,
    ..,
  }

  expect shaft == before
}

test "a point is taken just if the lever can ride it" {
  var shaft = Shaft.new(Settings { name: "Carry", linkage: pivoted(each(:left, :right)) })
  before = copy shaft
  for point in [
    cam.Point.measured(11.999),
    :measured(49.001),
    :edge(50),
    :lift(29.001),
    :lift(-20),
  ] {
    expect shaft.redraw(0, [:place(10, :measured(20)), :place(90, point)]) fails RefusedChange {
      reason: :out_of_reach(Reach { least: 12, most: 49, is_sliding: false }),
      ..,
    }

    expect shaft == before
  }

  shaft.redraw(0, [:place(0, :measured(12)), :place(90, :edge(49)), :place(180, :lift(29))])
}

test "a lever has to be able to ride the base radius, and the points that are there" {
  var shaft = Shaft.new(Settings { name: "Carry" })
  shaft.redraw(0, [:place(90, each(:measured(26), :edge(26), :lift(6)))])
  before = copy shaft
  short = Settings { name: "Lock", linkage: Linkage { arm: Arm { pivot: 26.5, length: 20 } } }
  expect shaft.configure(0, short) fails :refused(:out_of_reach(Reach {
    least: 3.5,
    most: 25.5,
    is_sliding: false,
  }))

  small = Settings { name: "Lock", base: 11, linkage: pivoted(:left) }
  expect shaft.configure(0, small) fails :refused(:out_of_reach(_))
  expect shaft.add(small) fails :refused(:out_of_reach(_))
  expect Shaft.new(small) fails :refused(:out_of_reach(_))
  expect shaft == before
}
