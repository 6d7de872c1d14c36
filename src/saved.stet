// A shaft as JSON. Only the points and settings are saved, since the rest follows from them.
import json { Json }
import ./cam { Change, Point }
import ./lever { Clearance, Lever, Name, Settings }
import ./linkage { Arm, Linkage, PivotSide }
import ./shaft { Rule, Shaft }
import ./units { Degree, Diameter, Radius }

data SavedShaft { cams: List<SavedCam>, rules: List<SavedRule> = [] }

data SavedCam {
  name: Name,
  base: Radius,
  roller: Diameter,
  phase: Degree,
  clearance: Clearance,
  // These are left out for a plain sliding lever, so that its file is as it always was.
  arm: Arm? = none,
  side: PivotSide? = none,
  points: List<SavedPoint>,
}

data SavedPoint { angle: Degree, point: Point }

// A pair that isn't listed has the rule `apart`.
data SavedRule { first: Name, second: Name, rule: Rule }

SavedShaft is Json { is_saved = true }

pub data Invalid { reason: Text }

pub fn encode(shaft: Shaft) -> Text {
  var rules = List<SavedRule>()
  for second, row in shaft.rules {
    for first, rule in row {
      if rule is not :apart {
        rules.push(SavedRule {
          first: shaft.levers[first].name,
          second: shaft.levers[second].name,
          rule,
        })
      }
    }
  }

  json.pretty(json.encode(SavedShaft { cams: shaft.levers.map(saved_cam), rules })) + "\n"
}

fn saved_cam(lever: Lever) -> SavedCam {
  cam = lever.profile.cam
  var points = List<SavedPoint>()
  for angle, point in cam.points {
    if point is not :free { points.push(SavedPoint { angle, point }) }
  }

  SavedCam {
    name: lever.name,
    base: cam.base,
    roller: cam.roller,
    phase: lever.phase,
    clearance: lever.clearance,
    arm: cam.linkage.arm,
    side: if cam.linkage == Linkage {} { none } else { cam.linkage.side },
    points,
  }
}

// The shaft is built by the same changes that the keys make, so an edited file meets the same
// rules.
pub fn decode(bytes: [u8]) -> Shaft {
  saved = json.decode_saved<SavedShaft>(bytes) catch e { fail Invalid { reason: "{e}" } }
  first = saved.cams.first() else fail Invalid { reason: "it has no cams" }
  var shaft = Shaft.new(first.settings()) catch problem {
    fail Invalid { reason: "{first.name}: {problem.message()}" }
  }

  for index, cam in saved.cams {
    if index > 0 {
      shaft.add(cam.settings()) catch problem {
        fail Invalid { reason: "{cam.name}: {problem.message()}" }
      }
    }

    if Set.of(cam.points.map(it => it.angle)).size < cam.points.size {
      fail Invalid { reason: "{cam.name} has two points at one angle" }
    }

    shaft.redraw(index, cam.points.map(it => Change.place(it.angle, it.point))) catch refused {
      fail Invalid { reason: "{cam.name}: {refused.reason.message()}" }
    }
  }

  var listed = Set<(Size, Size)>()
  for rule in saved.rules {
    pair = rule.pair(shaft)
    if listed.has(pair) {
      fail Invalid { reason: "{rule.first} and {rule.second} have two rules" }
    }

    listed.add(pair)
    shaft.set_rule(pair.0, pair.1, rule.rule)
  }

  shaft
}

fn SavedCam.settings(self) -> Settings {
  Settings {
    name: @name,
    base: @base,
    roller: @roller,
    phase: @phase,
    clearance: @clearance,
    linkage: Linkage { arm: @arm, side: @side else :right },
  }
}

// Returns the places on the shaft of the two cams that a rule names.
fn SavedRule.pair(self, shaft: Shaft) -> (Size, Size) {
  if shaft.find(@first) is some(first) and shaft.find(@second) is some(second) and first < second {
    return (first, second)
  }

  fail Invalid {
    reason: "a rule names {@first} and {@second}, which aren't two cams in that order",
  }
}
