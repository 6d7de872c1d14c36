import ./cam { Cam, Point }
import ./units { Degree }

// Leaves out any point that the cam refuses, as the program would.
pub fn cam_with(points: [(Degree, Point)]) -> Cam {
  var cam = Cam.new(20, 8)
  for (at, point) in points {
    cam.apply(:place(at, point)) catch _ {}
  }

  cam
}
