// These read the chart back from its cells, and compare it with the cam at the cam's own angles.
import ./helpers/cams { random_shaft }
import ./helpers/read_back { Cell, cells_of, columns_with, dots_of }
import ./lever { Settings }
import ./shaft { Shaft }

// A chart that has been drawn. `columns` and `rows` are those that the curve has.
type Reading { lever: Lever, cells: List<Cell>, columns: Int, rows: Int, low: Mm, high: Mm }

fn read_chart(lever: Lever, columns: Int, rows: Int, cursor: Degree = 0) -> Reading {
  var frame = Frame.new((margin + columns, rows + 2))
  draw(edit frame, lever, cursor)

  // The scale always takes in 0 to 1 mm.
  var lifts: List<Mm> = [0, 1]
  for on_cam in 0..full_turn {
    lifts.push(lever.profile.lift(on_cam))
    if lever.profile.missed_lift(on_cam) is some(drawn) { lifts.push(drawn) }
    if lever.profile.cam.points[on_cam] is :lift(drawn) { lifts.push(drawn) }
  }

  lifts.sort()
  Reading {
    lever,
    cells: cells_of(frame),
    columns,
    rows,
    low: lifts[0],
    high: lifts[lifts.size - 1],
  }
}

// One is as on a screen of 80 by 24, and the other has a column for each degree.
fn read_either_chart(seed: u64) -> Reading {
  (columns, rows) = each((37, 15), (360, 40))
  read_chart(random_shaft(seed).levers[0], columns, rows)
}

// Returns the dot where a lift belongs, at an angle of the cam.
fn Reading.dot(self, on_cam: Int, lift: Mm) -> (Int, Int) {
  on_shaft = (on_cam + @lever.phase) % 360
  down = F64(@high - lift) / F64(@high - @low) * F64(@rows * 4 - 1)
  (margin * 2 + on_shaft * @columns * 2 / 360, down.round().to_int_clamped())
}

fn Reading.motion_dot(self, on_cam: Int) -> (Int, Int) { @dot(on_cam, @lever.profile.lift(on_cam)) }

fn cell_at(dot: (Int, Int)) -> (Int, Int) { (dot.0 / 2, dot.1 / 4) }

fn Reading.cells_where(self, is_wanted: fn(Cell) -> Bool) -> Set<(Int, Int)> {
  Set.of(@cells.filter(is_wanted).map(cell => (cell.column, cell.row)))
}

test "the curve is the lever's motion at the shaft's angles, and any drawn lift that it misses" (
  seed: u64,
) {
  chart = read_either_chart(seed)
  (dots, points) = (dots_of(chart.cells), chart.cells_where(cell => cell.char == '+'))
  var allowed = Set<(Int, Int)>()
  for on_cam in 0..full_turn {
    (here, next) = (chart.motion_dot(on_cam), chart.motion_dot(on_cam + 1))
    expect dots.has(here) or points.has(cell_at(here))
    for x in here.0..=next.0 {
      for y in min(here.1, next.1)..=max(here.1, next.1) { allowed.add((x, y)) }
    }

    allowed.add(here)
    if chart.lever.profile.missed_lift(on_cam) is some(drawn) {
      missed = chart.dot(on_cam, drawn)
      expect dots.has(missed) or points.has(cell_at(missed))
      allowed.add(missed)
    }
  }

  expect dots.difference(allowed).keys() == []
}

test "what the roller can't follow is highlighted at the shaft's angles, and nothing else is" (
  seed: u64,
) {
  chart = read_either_chart(seed)
  var on_curve = Set<(Int, Int)>(), on_axis = Set<(Int, Int)>()
  for on_cam in 0..full_turn {
    if chart.lever.profile.is_too_tight(on_cam) {
      on_curve.add(cell_at(chart.motion_dot(on_cam)))
      on_axis.add((cell_at(chart.motion_dot(on_cam)).0, chart.rows))
    }
  }

  expect chart.cells_where(cell => cell.char == '!') == on_axis

  // A lift point has a highlight of its own, and may cover the curve's.
  points = chart.cells_where(cell => cell.char == '+')
  highlighted = chart.cells_where(cell => cell.style == looks.highlight)
  expect highlighted.difference(points) == on_curve.union(on_axis).difference(points)
}

test "each point is shown at its angle, and a lift point at its height" (seed: u64) {
  chart = read_chart(random_shaft(seed).levers[0], 360, 40)
  var lift_points = Set<(Int, Int)>(), measured = Set<Int>(), drawn = Set<Int>()
  for on_cam, point in chart.lever.profile.cam.points {
    column = cell_at(chart.motion_dot(on_cam)).0
    is_too_tight = chart.lever.profile.is_too_tight(on_cam)
    match point {
      :lift(lift) => {
        place = cell_at(chart.dot(on_cam, lift))
        lift_points.add(place)
        expect chart.cells_where(cell => cell.style.reverse).has(place) == is_too_tight
      }
      :measured(_) if not is_too_tight => measured.add(column)
      :edge(_) if not is_too_tight => drawn.add(column)
      else => {}
    }
  }

  expect chart.cells_where(cell => cell.char == '+') == lift_points
  expect columns_with(chart.cells, chart.rows, '◆') == measured
  expect columns_with(chart.cells, chart.rows, '○') == drawn
}

// Returns the label that covers these columns of a row.
fn Reading.label(self, row: Int, from: Int, to: Int) -> Text {
  @cells
    .filter(cell => cell.row == row and from <= cell.column < to)
    .map(cell => "{cell.char}")
    .join("")
}

test "the scales and the cursor are labeled where they are" {
  var shaft = Shaft.new(Settings { name: "Carry", phase: 70 })
  shaft.redraw(0, [:place(0, :lift(-2)), :place(180, :lift(6))])
  chart = read_chart(shaft.levers[0], 360, 9, cursor: 200)
  expect List.filled_by(9, row => chart.label(row, 0, margin))
    == ["6.000", "", "", "", "", "", "0.000", "", "-2.000"]
  for at in 0..full_turn by 30 {
    expect chart.label(10, margin + at, margin + at + 4) == "{at}°"
  }

  expect columns_with(chart.cells, 9, '┬') == Set.of(List.filled_by(12, tick => margin + tick * 30))
  expect columns_with(chart.cells, 10, '▲').keys() == [margin + 200]
  expect columns_with(chart.cells, 8, '│').keys() == [margin + 200]
}

test "a lift point that the roller all but reaches stays on the chart" {
  var shaft = Shaft.new(Settings { name: "Carry" })
  shaft.redraw(0, [:place(80, :lift(0)), :place(90, :lift(1.08)), :place(100, :lift(0))])
  lever = shaft.levers[0]
  expect lever.lift(90) == 1.066 and not lever.is_too_tight(90)
  expect columns_with(read_chart(lever, 37, 15).cells, 0, '+').keys() == [margin + 9]
}
