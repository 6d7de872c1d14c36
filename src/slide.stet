// The geometry of a roller that slides along a ray from the shaft's center. follower.stet says
// what the public methods mean.
import ./cam { Cam }
import ./roller { Line, Ride, Spot }
import ./units { Degree, full_turn, whole_below, wrap }

// The way that the roller's center goes. It's always at the top, so an angle is the same on the
// chart as on the cam.
pub type Ray { roller_radius: F64 }

pub fn Ray.of(cam: Cam) -> Ray { Ray { roller_radius: cam.roller_radius() } }

// The roller rests on whatever it meets first, which on a slope isn't the point straight below it.
pub fn Ray.ride(self, edge: Line, gap: F64) -> Ride {
  var ride = Ride {}
  roller.sweep(edge.spots, @roller_radius, (at, distance) => {
    ride.distances[at] = max(ride.distances[at], distance)
  })

  for at in 0..full_turn { ride.is_reached[at] = @is_reached(edge, at, gap) }
  ride
}

pub fn Ray.rests_at(self, edge: Line, drawn: Spot, gap: F64) -> Bool {
  is_outside = drawn.distance > edge.spots[wrap(whole_below(drawn.angle))].distance
  is_outside and edge.distance_to(drawn).is_near(@roller_radius, gap)
}

// Returns whether the roller comes within `gap` of one corner. Placing it at steps wouldn't tell,
// since its path turns sharply in a hollow.
//
// Instead, take it round the corner at just that gap. The edge ahead limits how far forward it can
// be, and the edge behind how far back. It gets that close if there's room between the two.
fn Ray.is_reached(self, edge: Line, at: Degree, gap: F64) -> Bool {
  (corner, outward, orbit) = (edge.corner(at), roller.rays[at], @roller_radius + gap)

  // Only the sides within this many degrees of the corner can be in the way.
  sine = (orbit + @roller_radius) / corner.length()
  spread = if sine < 1.0 { whole_below(sine.asin().to_degrees()) + 1 } else { full_turn / 2 }

  // The center may go this far back and forward, square to the corner's ray.
  var room = [orbit, orbit]
  for away in 0..spread {
    for index, way in [-1, 1] {
      start = edge.corner(at + away * way) - corner
      end = edge.corner(at + (away + 1) * way) - corner
      roller.touch_from_orbit(start, end, orbit, @roller_radius, center => {
        if outward.dot(center) > 0.0 {
          room[index] = min(room[index], outward.cross(center) * F64(way))
        }
      })
    }

    if room[0] + room[1] < 0.0 { return false }
  }

  true
}
