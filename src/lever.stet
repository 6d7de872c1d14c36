// One cam on the shaft, and the lever that it pushes. Angles here are the shaft's, unless they say.
import ./cam { Point }
import ./profile { Profile }
import ./units { Degree, Diameter, Mm, Radius, wrap }

// A name is also that of the cam's printed files.
pub type Name = Text where is_name(it), "must be a short name with no slashes"

fn is_name(text: Str) -> Bool {
  not text.is_blank()
    and text.size <= 200
    and not text.chars.any(char => char is '/' | '\\' or char.is_unsafe_to_print())
}

pub type Clearance = Mm where 0 <= it <= 500

pub data Settings {
  name: Name,
  base: Radius = 20,
  roller: Diameter = 8,
  phase: Degree = 0,
  clearance: Clearance = 0.1,
}

pub data Lever {
  name: Name,
  // The shaft's angle when the cam's 0° mark is under the roller.
  phase: Degree,
  // The lever counts as up when its lift is more than this.
  clearance: Clearance,
  profile: Frozen<Profile>,
}

pub fn Lever.settings(self) -> Settings {
  Settings {
    name: @name,
    base: @profile.cam.base,
    roller: @profile.cam.roller,
    phase: @phase,
    clearance: @clearance,
  }
}

pub fn Lever.cam_angle(self, at: Int) -> Degree { wrap(at - @phase) }

pub fn Lever.point(self, at: Int) -> Point { @profile.cam.points[@cam_angle(at)] }

pub fn Lever.radius(self, at: Int) -> Mm { @profile.outline.radius(@cam_angle(at)) }

pub fn Lever.lift(self, at: Int) -> Mm { @profile.lift(@cam_angle(at)) }

pub fn Lever.missed_lift(self, at: Int) -> Mm? { @profile.missed_lift(@cam_angle(at)) }

pub fn Lever.is_too_tight(self, at: Int) -> Bool { @profile.is_too_tight(@cam_angle(at)) }

pub fn Lever.is_up(self, at: Int) -> Bool { @lift(at) > @clearance }
