// A cam's settings while they're being typed.
import ./lever { Clearance, Name, Settings }
import ./typed { Mistake }
import ./units { Diameter, brief }

pub data Form { is_new: Bool, name: Text, base: Text, roller: Text, phase: Text, clearance: Text }

pub fn Form.of(settings: Settings, is_new: Bool) -> Form {
  Form {
    is_new,
    name: if is_new { "" } else { settings.name },
    base: brief(settings.base),
    roller: brief(settings.roller),
    phase: "{settings.phase}",
    clearance: brief(settings.clearance),
  }
}

pub fn Form.settings(self) -> Settings {
  name = Name.of(@name.trim()) else fail Mistake.name
  base = typed.radius(@base)
  roller = Diameter.of(typed.length(@roller)) else fail Mistake.roller
  phase = typed.angle(@phase)
  clearance = Clearance.of(typed.length(@clearance)) else fail Mistake.clearance
  Settings { name, base, roller, phase, clearance }
}
