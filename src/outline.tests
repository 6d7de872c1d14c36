import ./cam { Point }
import ./helpers/cams { cam_with }
import ./units { Degree }

fn outline_of(cam: Cam) -> Outline { Outline.of(cam, Sketch.of(cam)) }

test "a cam with no points is its base circle, and one point sets the circle's size" {
  expect outline_of(cam_with([])).radii.all(radius => radius == 20)
  expect outline_of(cam_with([(77, :measured(31.5))])).radii.all(radius => radius == 31.5)
}

test "equal points have a dwell between them, and the edge doesn't overshoot" {
  outline =
    outline_of(cam_with([(0, :edge(20)), (90, :edge(20)), (120, :edge(26)), (200, :edge(26))]))
  expect outline.radii[0..=90].all(radius => radius == 20)
  expect outline.radii[90..=120].is_sorted() and outline.radii[105] == 23
  expect outline.radii[120..=200].all(radius => radius == 26)
}

test "the outline goes through every measured point" (points: List<(Degree, Point)>) {
  cam = cam_with(points)
  outline = outline_of(cam)
  for at, point in cam.points {
    if point is :measured(radius) { expect outline.radius(at) == radius }
  }
}

test "there's no seam: turning the points turns the outline" (
  points: List<(Degree, Point)>,
  by: Degree,
) {
  outline = outline_of(cam_with(points))
  turned = outline_of(cam_with(points.map(((at, point)) => (wrap(at + by), point))))

  // A radius that's halfway between two thousandths may round either way.
  for at in 0..full_turn {
    expect (turned.radius(at + by) - outline.radius(at)).abs() <= 0.001
  }
}
