// The cam as it stands at the cursor, with the roller on it. Its angles run clockwise.
import vectors { Vec2, vec2 }
import extra/tui { Frame }
import ./dots { Dots }
import ./follower { Follower }
import ./looks
import ./profile { Profile }
import ./roller { Spot }
import ./units { Degree, full_turn, wrap }

// `scale` is in dots per millimeter.
type Camera { shaft: Vec2<F64>, scale: F64, top_angle: Degree }

// The cam keeps its size as it turns. A very large roller is cut off, so as not to dwarf it.
fn Camera.fit(profile: Profile, top_angle: Degree, frame: Frame) -> Camera {
  (right, bottom) = (F64(frame.columns * 2 - 1), F64(frame.rows * 4 - 1))
  radius = F64(profile.outline.largest_radius())
  shown = min(F64(profile.cam.roller), radius)

  // A roller may swing out past the cam's side, or even below it.
  var beside = radius, below = radius
  for at in 0..full_turn {
    center = roller_center(profile, at)
    distance = center.distance - profile.cam.roller_radius() + shown / 2.0
    middle = clockwise_from_top(center.angle - F64(at)).scale(distance)
    (beside, below) =
      (max(beside, middle.x.abs() + shown / 2.0), max(below, middle.y + shown / 2.0))
  }

  height = below + radius + shown
  scale = min(right / (2.0 * beside), bottom / height)
  Camera {
    shaft: vec2(right / 2.0, (bottom + height * scale) / 2.0 - below * scale),
    scale,
    top_angle,
  }
}

fn roller_center(profile: Profile, top_angle: Degree) -> Spot {
  on_chart = Spot { angle: F64(top_angle), distance: profile.center(top_angle) }
  Follower.of(profile.cam).on_cam(on_chart)
}

fn Camera.place(self, spot: Spot) -> Vec2<F64> {
  @shaft + clockwise_from_top(spot.angle - F64(@top_angle)).scale(spot.distance * @scale)
}

fn clockwise_from_top(angle: F64) -> Vec2<F64> {
  vec2(angle.to_radians().sin(), -angle.to_radians().cos())
}

fn Camera.corner(self, profile: Profile, at: Int) -> Vec2<F64> {
  @place(Spot { angle: F64(at), distance: F64(profile.outline.radius(at)) })
}

pub fn draw(edit frame: Frame, profile: Profile, top_angle: Degree) {
  if frame.columns == 0 or frame.rows == 0 { return }

  camera = Camera.fit(profile, top_angle, frame)
  var lines = Dots.new(frame.columns, frame.rows)

  // The spoke points at the cam's 0° mark.
  lines.line(camera.shaft, camera.corner(profile, 0), looks.faint)
  draw_roller(edit lines, camera, profile)
  for at in 0..full_turn {
    lines.line(camera.corner(profile, at), camera.corner(profile, at + 1), looks.curve)
  }

  // Trouble is drawn last, so that nothing else in its cell can hide it.
  tight = List.filled_by(full_turn, wrap).filter(at => profile.is_too_tight(at))
  for at in tight { lines.dot(camera.corner(profile, at), looks.highlight) }
  lines.paint(edit frame)

  tight_cells = tight.map(at => dots.cell_of(camera.corner(profile, at)))
  for at, point in profile.cam.points {
    if point is :measured(_) | :edge(_) {
      (column, row) = dots.cell_of(camera.corner(profile, at))
      frame.put(
        column,
        row,
        looks.symbol(point),
        looks.point_style(point, tight_cells.has((column, row))),
      )
    }
  }
}

fn draw_roller(edit lines: Dots, camera: Camera, profile: Profile) {
  radius = profile.cam.roller_radius()
  center = camera.place(roller_center(profile, camera.top_angle))

  // An arm runs to its pivot, and a rod with none runs to the top of the picture.
  pivot = Follower.of(profile.cam).pivot_at(F64(camera.top_angle))
  far_end = pivot.map(spot => camera.place(spot)) else vec2(center.x, min(center.y, 0.0))
  lines.line(center, far_end, looks.cursor)
  for angle in 0..full_turn by 5 {
    from = center + clockwise_from_top(F64(angle)).scale(radius * camera.scale)
    to = center + clockwise_from_top(F64(angle + 5)).scale(radius * camera.scale)
    lines.line(from, to, looks.cursor)
  }
}
