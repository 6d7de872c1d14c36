fn measured_at_90() -> Cam {
  var cam = Cam.new(20, 8)
  cam.apply(:place(90, :measured(24.125)))
  cam
}

test "a measured point can't be redrawn, erased or measured over" {
  var cam = measured_at_90()
  point = each(Point.free, Point.edge(30), Point.measured(30))
  expect cam.apply(:place(90, point)) fails :measured
  expect cam == measured_at_90()
}

test "taking the mark off leaves the point in place, and lets it be redrawn" {
  var cam = measured_at_90()
  cam.apply(:unmark(90))
  expect cam.points[90] == :edge(24.125)
  expect cam.apply(:unmark(90)) fails :not_measured
  cam.apply(:place(90, :edge(30)))
  expect cam.points[90] == :edge(30)
}

test "a lift can't ask for an edge that's past the shaft's center" {
  var cam = Cam.new(20, 8)
  expect cam.apply(:place(0, :lift(-19.001))) fails :out_of_range
  cam.apply(:place(0, :lift(-19)))
  expect cam.apply(:resize(19, 8, Linkage {})) fails :out_of_range
}

test "a point slides to a free degree, but a measured one stays and isn't run over" {
  var cam = measured_at_90()
  cam.apply(:place(88, :lift(2)))
  cam.apply(:slide(88, 89))
  expect cam.points[88] == :free and cam.points[89] == :lift(2)
  expect cam.apply(:slide(89, 90)) fails :taken
  expect cam.apply(:slide(90, 91)) fails :measured
  expect cam.apply(:slide(0, 1)) fails :no_point
}
