// One cam on the shaft, and the lever that it pushes. Angles here are the shaft's, unless they say.
import ./cam { Point }
import ./linkage { Linkage }
import ./profile { Profile }
import ./units { Degree, Diameter, Mm, Radius, full_turn, wrap }

// A name is also that of the cam's printed files.
pub type Name = Text where is_name(it), "must be a short name with no slashes"

fn is_name(text: Str) -> Bool {
  not text.is_blank()
    and text.size <= 200
    and not text.chars.any(char => char is '/' | '\\' or char.is_unsafe_to_print())
}

pub type Clearance = Mm where 0 <= it <= 500

pub data Settings {
  name: Name,
  base: Radius = 20,
  roller: Diameter = 8,
  phase: Degree = 0,
  clearance: Clearance = 0.1,
  linkage: Linkage = Linkage {},
}

pub data Lever {
  name: Name,
  // The shaft's angle when the cam's 0° mark is at the top, where the roller is at zero lift.
  phase: Degree,
  // The lever counts as up when its lift is more than this.
  clearance: Clearance,
  profile: Frozen<Profile>,
}

pub fn Lever.settings(self) -> Settings {
  Settings {
    name: @name,
    base: @profile.cam.base,
    roller: @profile.cam.roller,
    phase: @phase,
    clearance: @clearance,
    linkage: @profile.cam.linkage,
  }
}

pub fn Lever.cam_angle(self, at: Int) -> Degree { wrap(at - @phase) }

pub fn Lever.point(self, at: Int) -> Point { @profile.cam.points[@cam_angle(at)] }

pub fn Lever.radius(self, at: Int) -> Mm { @profile.outline.radius(@cam_angle(at)) }

pub fn Lever.lift(self, at: Int) -> Mm { @profile.lift(@cam_angle(at)) }

pub fn Lever.missed_lift(self, at: Int) -> Mm? { @profile.missed_lift(@cam_angle(at)) }

pub fn Lever.is_too_tight(self, at: Int) -> Bool { @profile.is_too_tight(@cam_angle(at)) }

pub fn Lever.is_up(self, at: Int) -> Bool { @lift(at) > @clearance }

// A lever should rest at a lift of about zero. If it doesn't, its base radius may be wrong, and
// `is_up` with it.
pub fn Lever.is_in_doubt(self) -> Bool {
  // It's in doubt just if it sinks too far below zero, or never comes down.
  claim result
    == ((any at in 0..full_turn { @profile.lift(at) < -@clearance })
      or (every at in 0..full_turn { @profile.lift(at) > @clearance }))

  @profile.lowest_lift().abs() > @clearance
}

// A wrong base radius can't hide a rise. Unless a lever is in doubt, it's up wherever it's more
// than twice its limit above some other place in the turn.
pub proof fn no_hidden_rise(lever: Lever, high: Degree, low: Degree) {
  require lever.lift(high) - lever.lift(low) > lever.clearance * 2

  claim lever.is_up(high) or lever.is_in_doubt()
}

// However a cam is mounted, each of its degrees comes under the roller `phase` degrees of the shaft
// later, and all that's known about that degree comes with it.
pub proof fn turns_with_its_cam(lever: Lever, on_cam: Degree, on_shaft: Degree) {
  require on_shaft == (on_cam + lever.phase) % 360

  claim lever.cam_angle(on_shaft) == on_cam
  claim lever.point(on_shaft) == lever.profile.cam.points[on_cam]
  claim lever.radius(on_shaft) == lever.profile.outline.radii[on_cam]
  claim lever.lift(on_shaft) == lever.profile.lift(on_cam)
  claim lever.missed_lift(on_shaft) == lever.profile.missed_lift(on_cam)
  claim lever.is_too_tight(on_shaft) == lever.profile.is_too_tight(on_cam)
}

// A point on the edge never strikes the pivot as it comes round, and the arm never has to fold flat
// or lie straight to put the roller on top of it.
pub proof fn no_point_jams(lever: Lever, at: Degree) {
  claim if lever.settings().linkage.arm is some(arm)
      and lever.point(at) is :measured(radius) | :edge(radius) {
    across = radius * 2 + lever.settings().roller
    radius < arm.pivot
      and (arm.pivot - arm.length).abs() * 2 < across < (arm.pivot + arm.length) * 2
  }
}
