import ./helpers/cams { random_shaft }
import ./helpers/read_back { cells_of, columns_with }
import ./shaft { Rule }

test "each lever's row shows where it's up, and every degree at which it conflicts" (
  seed: u64,
  rules: [Rule; 3],
) {
  var shaft = random_shaft(seed, cams: 3)
  for index, (first, second) in [(0, 1), (0, 2), (1, 2)] {
    shaft.set_rule(first, second, rules[index])
  }

  // With only two rows, the last lever is selected and the first is out of sight.
  (columns, rows) = each((37, 2), (360, 3))
  var frame = Frame.new((chart.margin + columns, rows))
  pairs = timing.pairs(shaft)
  draw(edit frame, shaft, pairs, 2, 0)
  for row in 0..rows {
    index = row + 3 - rows
    lever = shaft.levers[index]
    var up = Set<Int>(), conflicts = Set<Int>()
    for at in 0..full_turn {
      column = chart.margin + at * columns / 360
      if lever.profile.lift(at - lever.phase) > lever.clearance { up.add(column) }
      if pairs.any(pair => [pair.first, pair.second].has(index) and pair.conflicts[at]) {
        conflicts.add(column)
      }
    }

    expect frame.text().lines()[row].starts_with(lever.name)
    expect columns_with(cells_of(frame), row, '×') == conflicts
    expect columns_with(cells_of(frame), row, '■') == up.difference(conflicts)
  }
}
