// These lay the printed page over the screen, and compare the two.
import ./cam { Cam }
import ./helpers { Cell, between, cells_of, dots_of, number, random_shaft }
import ./sheet
import ./units { Radius }

// `printed` is where the page's corners fall on the screen, in dots. The page and the screen both
// have x to the right and y downward, so the page is only turned and scaled, and never flipped.
type Overlay {
  profile: Profile,
  top_angle: Degree,
  cells: List<Cell>,
  shaft: Vec2<F64>,
  scale: F64,
  printed: List<Vec2<F64>>,
}

const columns = 60
const rows = 34
const degrees: List<Degree> = List.filled_by(full_turn, wrap)

fn overlay(seed: u64, top_angle: Degree) -> Overlay {
  shaft = random_shaft(seed)
  profile = shaft.levers[0].profile.value
  var frame = Frame.new((columns, rows))
  draw(edit frame, profile, top_angle)

  camera = Camera.fit(profile, top_angle, frame)
  (cos, sin) = (F64(top_angle).to_radians().cos(), F64(top_angle).to_radians().sin())
  page = sheet.svg(shaft, 0)
  printed = between(page, `<polygon points="`, `"`).words().map(corner => {
    (x, y) = (number(corner.cut(',').0), number(corner.cut(',').1))
    camera.shaft + vec2(x * cos + y * sin, y * cos - x * sin).scale(camera.scale)
  })

  Overlay {
    profile,
    top_angle,
    cells: cells_of(frame),
    shaft: camera.shaft,
    scale: camera.scale,
    printed,
  }
}

// The page's numbers are rounded, so a place on the line between two cells counts as in both.
fn holds(cell: Cell, place: Vec2<F64>) -> Bool {
  (place.x - F64(cell.column * 2) - 0.5).abs() <= 1.001
    and (place.y - F64(cell.row * 4) - 1.5).abs() <= 2.001
}

fn is_point(cell: Cell) -> Bool { cell.char is '◆' | '○' }

fn is_within_a_dot(a: Vec2<F64>, b: Vec2<F64>) -> Bool { (a - b).length() < 1.0 }

fn is_on_line(dot: Vec2<F64>, from: Vec2<F64>, to: Vec2<F64>) -> Bool {
  along = (dot - from).dot(to - from) / (to - from).length_squared()
  is_within_a_dot(dot, from.mix(to, along.clamp(0.0, 1.0)))
}

test "the screen shows the cam that's printed, with the roller on top, and nothing else" (
  seed: u64,
  top_angle: Degree,
) {
  view = overlay(seed, top_angle)
  dots = dots_of(view.cells).map(((x, y)) => vec2(F64(x), F64(y)))
  points = view.cells.filter(is_point)
  radius = view.profile.cam.roller_radius() * view.scale
  height = F64(view.profile.cam.base + view.profile.lift(top_angle)) * view.scale + radius
  roller = view.shaft - vec2(0.0, height)
  for place in view.printed + [roller + vec2(0.0, radius)] {
    expect dots.any(dot => is_within_a_dot(dot, place)) or points.any(cell => holds(cell, place))
  }

  // The other lines are the spoke to the 0° mark, and the roller with its rod.
  for dot in dots {
    expect is_on_line(dot, view.shaft, view.printed[0])
      or ((dot - roller).length() - radius).abs() < 1.0
      or is_within_a_dot(dot, vec2(roller.x, min(dot.y, roller.y)))
      or degrees.any(at => is_on_line(dot, view.printed[at], view.printed[at + 1]))
  }
}

test "the cam's points and highlights are where they are on the page" (
  seed: u64,
  top_angle: Degree,
) {
  view = overlay(seed, top_angle)
  tight = degrees.filter(at => view.profile.is_too_tight(at))
  on_edge = degrees.filter(at => view.profile.cam.points[at] is :measured(_) | :edge(_))
  highlighted = view.cells.filter(cell => cell.style == looks.highlight)
  points = view.cells.filter(is_point)

  for at in tight {
    expect highlighted.any(cell => holds(cell, view.printed[at]))
  }

  for cell in highlighted { expect tight.any(at => holds(cell, view.printed[at])) }
  for at in on_edge { expect points.any(cell => holds(cell, view.printed[at])) }
  for cell in points {
    expect on_edge.any(at => {
      is_measured = view.profile.cam.points[at] is :measured(_)
      holds(cell, view.printed[at]) and is_measured == (cell.char == '◆')
    })
  }
}

test "the cam is drawn as large as the picture allows" {
  var frame = Frame.new((30, 17))
  draw(edit frame, Profile.of(Cam.new(each(Radius(1), Radius(500)), 0.1)), 0)
  across = dots_of(cells_of(frame)).map(((x, _)) => x)
  expect across.min() == 0 and across.max() == 59
}
