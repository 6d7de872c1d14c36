import ./helpers/cams { cam_with }

fn measured_at_90() -> Cam {
  var cam = Cam.new(20, 8)
  cam.apply(:place(90, :measured(24.125)))
  cam
}

test "a measured point can't be redrawn, erased or measured over" {
  var cam = measured_at_90()
  point = each(Point.free, Point.edge(30), Point.measured(30))
  expect cam.apply(:place(90, point)) fails :measured
  expect cam == measured_at_90()
}

test "taking the mark off leaves the point in place, and lets it be redrawn" {
  var cam = measured_at_90()
  cam.apply(:unmark(90))
  expect cam.points[90] == :edge(24.125)
  expect cam.apply(:unmark(90)) fails :not_measured
  cam.apply(:place(90, :edge(30)))
  expect cam.points[90] == :edge(30)
}

test "a lift can't ask for an edge that's past the shaft's center" {
  var cam = Cam.new(20, 8)
  expect cam.apply(:place(0, :lift(-19.001))) fails :out_of_reach(Reach { is_sliding: true, .. })
  cam.apply(:place(0, :lift(-19)))
  expect cam.apply(:resize(19, 8, Linkage {})) fails :out_of_reach(Reach { is_sliding: true, .. })
}

test "a point slides to a free degree, but a measured one stays and isn't run over" {
  var cam = measured_at_90()
  cam.apply(:place(88, :lift(2)))
  cam.apply(:slide(88, 89))
  expect cam.points[88] == :free and cam.points[89] == :lift(2)
  expect cam.apply(:slide(89, 90)) fails :taken
  expect cam.apply(:slide(90, 91)) fails :measured
  expect cam.apply(:slide(0, 1)) fails :no_point
}

test "a copy draws the same radii and lifts, and leaves the same gaps" {
  var cam = cam_with([(359, :measured(21)), (0, :lift(2)), (2, :edge(23)), (102, :lift(9))])
  cam.apply(:copy_stretch(StretchCopy { first: 359, last: 2, to: 100 }))
  expect cam.points[99..105] == [:free, :edge(21), :lift(2), :free, :edge(23), :free]
  cam.apply(:copy_stretch(StretchCopy { first: 359, last: 2, to: 103, is_back: true }))
  expect cam.points[99..105] == [:free, :edge(23), :free, :lift(2), :edge(21), :free]
}

test "a copy that would move or erase a measured point is refused whole" {
  point = each(Point.free, :edge(24.126), :measured(24.124), :lift(4.124), :lift(24.125))
  var cam = cam_with([(10, :edge(22)), (20, point), (90, :measured(24.125))])
  before = copy cam
  stretch = StretchCopy { first: 10, last: 20, to: 80 }
  expect cam.apply(:copy_stretch(stretch)) fails :copy_over_measured(90)
  expect cam == before
}

test "a measured point that agrees with its copy keeps its mark" {
  point = each(Point.edge(24.125), :measured(24.125), :lift(4.125))
  var cam = cam_with([(10, :edge(22)), (20, point), (90, :measured(24.125))])
  cam.apply(:copy_stretch(StretchCopy { first: 10, last: 20, to: 80 }))
  expect cam.points[80] == :edge(22) and cam.points[90] == :measured(24.125)
}

test "a stretch with no points isn't copied, wherever it would go" {
  var cam = measured_at_90()
  stretch = StretchCopy { first: 91, last: 89, to: each(0, 90, 91) }
  expect cam.apply(:copy_stretch(stretch)) fails :nothing_to_copy
  expect cam == measured_at_90()
}
