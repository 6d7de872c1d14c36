// These lay the printed page over the screen, and compare the two.
import ./cam { Cam }
import ./helpers/cams { cam_with, degrees, pivoted, random_shaft, with_pivot }
import ./helpers/read_back { Cell, cells_of, dots_of, printed_corners }
import ./linkage { Arm, Linkage, PivotSide }
import ./shaft { Shaft }
import ./sheet
import ./units { Radius }

// `printed` is where the page's corners fall on the screen, in dots. The page and the screen both
// have x to the right and y downward, so the page is only turned and scaled, and never flipped.
type Overlay {
  profile: Profile,
  top_angle: Degree,
  cells: List<Cell>,
  shaft: Vec2<F64>,
  scale: F64,
  printed: List<Vec2<F64>>,
}

const columns = 60
const rows = 34

fn overlay(shaft: Shaft, top_angle: Degree) -> Overlay {
  profile = shaft.levers[0].profile.value
  var frame = Frame.new((columns, rows))
  draw(edit frame, profile, top_angle)

  camera = Camera.fit(profile, top_angle, frame)
  (cos, sin) = (F64(top_angle).to_radians().cos(), F64(top_angle).to_radians().sin())
  printed = printed_corners(sheet.svg(shaft, 0)).map(corner => {
    (x, y) = (corner.x, corner.y)
    camera.shaft + vec2(x * cos + y * sin, y * cos - x * sin).scale(camera.scale)
  })

  Overlay {
    profile,
    top_angle,
    cells: cells_of(frame),
    shaft: camera.shaft,
    scale: camera.scale,
    printed,
  }
}

// The page's numbers are rounded, so a place on the line between two cells counts as in both.
fn holds(cell: Cell, place: Vec2<F64>) -> Bool {
  (place.x - F64(cell.column * 2) - 0.5).abs() <= 1.001
    and (place.y - F64(cell.row * 4) - 1.5).abs() <= 2.001
}

fn is_point(cell: Cell) -> Bool { cell.char is '◆' | '○' }

fn is_within_a_dot(a: Vec2<F64>, b: Vec2<F64>) -> Bool { (a - b).length() < 1.0 }

fn is_on_line(dot: Vec2<F64>, from: Vec2<F64>, to: Vec2<F64>) -> Bool {
  along = (dot - from).dot(to - from) / (to - from).length_squared()
  is_within_a_dot(dot, from.mix(to, along.clamp(0.0, 1.0)))
}

test "the screen shows the cam that's printed, with the roller on top, and nothing else" (
  seed: u64,
  top_angle: Degree,
) {
  view = overlay(random_shaft(seed), top_angle)
  dots = dots_of(view.cells).map(((x, y)) => vec2(F64(x), F64(y)))
  points = view.cells.filter(is_point)
  radius = view.profile.cam.roller_radius() * view.scale
  height = F64(view.profile.cam.base + view.profile.lift(top_angle)) * view.scale + radius
  roller = view.shaft - vec2(0.0, height)
  for place in view.printed + [roller + vec2(0.0, radius)] {
    expect dots.any(dot => is_within_a_dot(dot, place)) or points.any(cell => holds(cell, place))
  }

  // The other lines are the spoke to the 0° mark, and the roller with its rod.
  for dot in dots {
    expect is_on_line(dot, view.shaft, view.printed[0])
      or ((dot - roller).length() - radius).abs() < 1.0
      or is_within_a_dot(dot, vec2(roller.x, min(dot.y, roller.y)))
      or degrees.any(at => is_on_line(dot, view.printed[at], view.printed[at + 1]))
  }
}

test "the cam's points and highlights are where they are on the page" (
  seed: u64,
  top_angle: Degree,
) {
  view = overlay(each(random_shaft(seed), with_pivot(random_shaft(seed), seed)), top_angle)
  tight = degrees.filter(at => view.profile.is_too_tight(at))
  on_edge = degrees.filter(at => view.profile.cam.points[at] is :measured(_) | :edge(_))
  highlighted = view.cells.filter(cell => cell.style == looks.highlight)
  points = view.cells.filter(is_point)

  for at in tight {
    expect highlighted.any(cell => holds(cell, view.printed[at]))
  }

  for cell in highlighted { expect tight.any(at => holds(cell, view.printed[at])) }
  for at in on_edge { expect points.any(cell => holds(cell, view.printed[at])) }
  for cell in points {
    expect on_edge.any(at => {
      is_measured = view.profile.cam.points[at] is :measured(_)
      holds(cell, view.printed[at]) and is_measured == (cell.char == '◆')
    })
  }
}

test "the cam is drawn as large as the picture allows" {
  var frame = Frame.new((30, 17))
  draw(edit frame, Profile.of(Cam.new(each(Radius(1), Radius(500)), 0.1)), 0)
  across = dots_of(cells_of(frame)).map(((x, _)) => x)
  expect across.min() == 0 and across.max() == 59
}

// Returns where a circle round the origin crosses another, on the clockwise side of that one's
// center if `way` is 1. As on the screen, y runs downward.
fn crossing(radius: F64, center: Vec2<F64>, other: F64, way: F64) -> Vec2<F64> {
  along = (radius * radius - other * other + center.length_squared()) / (2.0 * center.length())
  aside = (radius * radius - along * along).sqrt() * way
  (center.scale(along) + vec2(-center.y, center.x).scale(aside)).scale(1.0 / center.length())
}

test "a swinging roller is drawn where it is, on an arm that runs toward its pivot" (
  seed: u64,
  top_angle: Degree,
) {
  view = overlay(with_pivot(random_shaft(seed), seed), top_angle)
  cam = view.profile.cam
  arm = cam.linkage.arm else panic("it swings")
  way = if cam.linkage.side is :right { 1.0 } else { -1.0 }
  top = F64(cam.base) + cam.roller_radius()
  pivot = crossing(F64(arm.pivot), vec2(0.0, -top), F64(arm.length), way)
  center = crossing(top + F64(view.profile.lift(top_angle)), pivot, F64(arm.length), -way)
  (roller, far_end) = (view.shaft + center.scale(view.scale), view.shaft + pivot.scale(view.scale))
  radius = cam.roller_radius() * view.scale

  dots = dots_of(view.cells).map(((x, y)) => vec2(F64(x), F64(y)))
  points = view.cells.filter(is_point)
  inner_rim = roller - center.normalize_or_zero().scale(radius)
  for place in view.printed + [roller, roller.mix(far_end, 0.1), inner_rim] {
    expect dots.any(dot => is_within_a_dot(dot, place)) or points.any(cell => holds(cell, place))
  }

  for dot in dots {
    expect is_on_line(dot, view.shaft, view.printed[0])
      or ((dot - roller).length() - radius).abs() < 1.0
      or is_on_line(dot, roller, far_end)
      or degrees.any(at => is_on_line(dot, view.printed[at], view.printed[at + 1]))
  }
}

test "6 mm up, the roller is 2.1 mm from the top, on the side away from its pivot" {
  (side, expected): (PivotSide, F64) = each((:right, -2.1), (:left, 2.1))
  profile = Profile.of(cam_with([(0, :measured(26))], pivoted(side)))
  camera = Camera.fit(profile, 150, Frame.new((columns, rows)))
  offset = camera.place(roller_center(profile, 150)) - camera.shaft
  expect (offset.x / camera.scale).is_near(expected, 0.05)
}

test "a roller that swings right round to the cam's side stays in the picture" {
  var cam = Cam.new(1, 2)
  cam.apply(:place(0, :edge(40)))
  cam.apply(:resize(1, 2, Linkage {
    arm: Arm { pivot: 41, length: 42 },
    side: each(PivotSide.all),
  }))

  profile = Profile.of(cam)
  camera = Camera.fit(profile, 0, Frame.new((30, 17)))
  center = camera.place(roller_center(profile, 0))
  expect (center.x - camera.shaft.x).abs() > 30.0 * camera.scale
  expect camera.scale <= center.x <= 59.0 - camera.scale and 0.0 < center.y < 67.0
}
