fn measured_at_90() -> Cam {
  var cam = Cam.new(20, 8)
  cam.apply(:place(90, :measured(24.125)))
  cam
}

test "a measured point can't be redrawn, erased or measured over" {
  var cam = measured_at_90()
  point = each(Point.free, Point.edge(30), Point.measured(30))
  expect cam.apply(:place(90, point)) fails :measured
  expect cam == measured_at_90()
}

test "taking the mark off leaves the point in place, and lets it be redrawn" {
  var cam = measured_at_90()
  cam.apply(:unmark(90))
  expect cam.points[90] == :edge(24.125)
  expect cam.apply(:unmark(90)) fails :not_measured
  cam.apply(:place(90, :edge(30)))
  expect cam.points[90] == :edge(30)
}
