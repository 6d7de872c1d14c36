// A cam's settings while they're being typed.
import ./lever { Clearance, Name, Settings }
import ./linkage { Arm, Linkage }
import ./typed { Mistake }
import ./units { Diameter, brief }

pub data Form {
  is_new: Bool,
  name: Text,
  base: Text,
  roller: Text,
  phase: Text,
  clearance: Text,
  pivot: Text,
  arm: Text,
  side: Text,
}

pub fn Form.of(settings: Settings, is_new: Bool) -> Form {
  Form {
    is_new,
    name: if is_new { "" } else { settings.name },
    base: brief(settings.base),
    roller: brief(settings.roller),
    phase: "{settings.phase}",
    clearance: brief(settings.clearance),
    pivot: settings.linkage.arm.map(arm => brief(arm.pivot)) else "",
    arm: settings.linkage.arm.map(arm => brief(arm.length)) else "",
    side: settings.linkage.side.name,
  }
}

pub fn Form.settings(self) -> Settings {
  name = Name.of(@name.trim()) else fail Mistake.name
  base = typed.radius(@base)
  roller = Diameter.of(typed.length(@roller)) else fail Mistake.roller
  phase = typed.angle(@phase)
  clearance = Clearance.of(typed.length(@clearance)) else fail Mistake.clearance
  linkage = Linkage { arm: @typed_arm(), side: typed.side(@side) }
  Settings { name, base, roller, phase, clearance, linkage }
}

fn Form.typed_arm(self) -> Arm? {
  if @pivot.is_blank() and @arm.is_blank() { return none }
  if @pivot.is_blank() or @arm.is_blank() { fail Mistake.half_a_lever }
  Arm { pivot: typed.lever_length(@pivot), length: typed.lever_length(@arm) }
}
