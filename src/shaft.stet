// All the cams on the shaft. A change that's refused leaves everything as it was.
import unicode
import ./cam { Cam, Change, Drawing, Refusal, after, drawing }
import ./lever { Lever, Settings }
import ./linkage { can_ride }
import ./profile { Profile }
import ./units { full_turn }

// What the timing of two levers has to be.
pub type Rule = apart | first_within_second | second_within_first | independent

pub type Shaft {
  pub readonly levers: List<Lever>,
  // Each lever has a rule with each of those before it, at `rules[second][first]`.
  pub readonly rules: List<List<Rule>>,
}
  claim not @levers.is_empty()
  claim @rules.size == @levers.size and every second, row in @rules { row.size == second }
  // Only drawing on a cam, or taking it off the shaft, does anything to its points.
  claim every method except [redraw, remove] {
    @levers.size >= (old @levers).size and every index, was in old @levers {
      @levers[index].profile.cam.points == was.profile.cam.points
    }
  }

  // Only setting a rule, or taking a cam off the shaft, does anything to a pair's rule.
  claim every method except [set_rule, remove] { (old @rules).is_prefix_of(@rules) }

  // Saved rules and printed files go by a cam's name, so no two cams have the same one.
  claim every second in 0..@levers.size {
    every first in 0..second { not is_same_name(@levers[first].name, @levers[second].name) }
  }

// `change` is the one that the cam refused.
pub data RefusedChange { change: Change, reason: Refusal }

// Why a cam can't be added, set up or removed. With `refused`, the cam won't take the new settings.
pub type Problem = name_taken | last_cam | refused(Refusal)

pub fn Problem.message(self) -> Text {
  match self {
    :name_taken => "Another cam has that name."
    :last_cam => "That's the only cam on the shaft."
    // Of a sliding lever's settings, only the base radius can take a point out of reach.
    :refused(:out_of_reach(reach)) if reach.is_sliding =>
      "With that base radius, a lift point would need a radius outside 1 to 500 mm."
    :refused(reason) => reason.message()
  }
}

pub fn Shaft.new(first: Settings) -> Shaft { Shaft { levers: [blank_lever(first)], rules: [[]] } }

fn blank_lever(settings: Settings) -> Lever {
  mounted(Cam.new(settings.base, settings.roller), settings)
}

fn mounted(was: Cam, settings: Settings) -> Lever {
  var cam = copy was
  cam.apply(:resize(settings.base, settings.roller, settings.linkage)) catch reason {
    fail Problem.refused(reason)
  }

  Lever {
    name: settings.name,
    phase: settings.phase,
    clearance: settings.clearance,
    profile: Frozen.of(Profile.of(cam)),
  }
}

// Case doesn't count, since on some disks the two cams' printed files would be one.
fn is_same_name(a: Str, b: Str) -> Bool { unicode.name_key(a) == unicode.name_key(b) }

pub fn Shaft.find(self, name: Str) -> Size? {
  @levers.find_where(lever => is_same_name(lever.name, name))
}

pub fn Shaft.add(edit self, settings: Settings) {
  // A new lever is checked against all of the others, until someone says that it needn't be.
  claim if succeeds {
    every rule in @rules[@levers.size - 1] { rule is :apart }
  }

  claim fails
    == ((old @levers).any(lever => is_same_name(lever.name, settings.name))
      or not can_ride(settings.linkage, settings.roller, settings.base))
  claim if fails { self == old self }
  claim if succeeds {
    @levers.size == (old @levers).size + 1
      and (old @levers).is_prefix_of(@levers)
      and @levers[@levers.size - 1].settings() == settings
      and @levers[@levers.size - 1].profile.cam.points.all(point => point is :free)
  }

  if @find(settings.name) is not none { fail Problem.name_taken }
  added = blank_lever(settings)
  @rules.push(List.filled(@levers.size, Rule.apart))
  @levers.push(added)
}

pub fn Shaft.configure(edit self, index: Size, settings: Settings) {
  require index < @levers.size
  claim if succeeds { @levers[index].settings() == settings } else { self == old self }
  claim @levers == (old @levers).with_item_at(index, @levers[index]) and @rules == old @rules

  // It's refused only for another cam's name, or a radius that the lever then couldn't ride.
  claim fails == cant_be_set_up(old @levers, index, settings)

  if @find(settings.name) is some(other) and other != index { fail Problem.name_taken }
  @levers[index] = mounted(@levers[index].profile.cam, settings)
}

spec fn cant_be_set_up(levers: [Lever], index: Size, settings: Settings) -> Bool {
  resized = after(
    drawing(levers[index].profile.cam),
    :resize(settings.base, settings.roller, settings.linkage),
  )
  resized is none
    or any other, lever in levers { other != index and is_same_name(lever.name, settings.name) }
}

pub fn Shaft.remove(edit self, index: Size) {
  require index < @levers.size
  claim @levers
    == if succeeds { (old @levers)[..index] + (old @levers)[index + 1..] } else { old @levers }

  claim fails == ((old @levers).size == 1)
  claim if fails { self == old self }

  // The pairs that are left keep their rules, though their places change.
  claim if succeeds {
    every second in 0..@levers.size {
      every first in 0..second {
        @rules[second][first] == (old @rules)[former(second, index)][former(first, index)]
      }
    }
  }

  if @levers.size == 1 { fail Problem.last_cam }
  _ = @levers.remove(index)
  _ = @rules.remove(index)
  for second in index..@rules.size { _ = @rules[second].remove(index) }
}

// Returns where the lever at `index` was, before the one at `removed` was taken off.
spec fn former(index: Int, removed: Int) -> Int {
  if index < removed { index } else { index + 1 }
}

pub fn Shaft.set_rule(edit self, first: Size, second: Size, rule: Rule) {
  require first < second < @levers.size
  claim @levers == old @levers

  // This pair gets the rule, and every other pair keeps its own.
  claim every later in 0..@levers.size {
    every earlier in 0..later {
      @rules[later][earlier]
        == if earlier == first and later == second { rule } else { (old @rules)[later][earlier] }
    }
  }

  @rules[second][first] = rule
}

// Makes all of the changes to one cam, or none of them.
pub fn Shaft.redraw(edit self, index: Size, changes: [Change]) {
  require index < @levers.size
  claim @levers.size == (old @levers).size
  claim every other, was in old @levers { other == index or @levers[other] == was }
  claim stay_measured((old @levers)[index].profile.cam, @levers[index].profile.cam, changes)

  // The batch is taken whole unless one of its changes has to be refused, and then nothing changes.
  claim if fails { self == old self }
  claim after_all(drawing((old @levers)[index].profile.cam), changes)
    == if succeeds { drawing(@levers[index].profile.cam) } else { none }
  claim @levers[index] == Lever { ..(old @levers)[index], profile: @levers[index].profile }

  // A measurement that was accepted is on the cam, whatever came with it.
  claim if succeeds {
    every change in changes {
      if change is :place(at, :measured(radius)) and not changes.has(:unmark(at)) {
        @levers[index].profile.cam.points[at] == :measured(radius)
      }
    }
  }

  var cam = copy @levers[index].profile.cam
  for done, change in changes {
    invariant after_all(drawing(@levers[index].profile.cam), changes[..done]) == drawing(cam)

    proof stays_refused(drawing(@levers[index].profile.cam), changes, done + 1)
    cam.apply(change) catch reason { fail RefusedChange { change, reason } }
  }

  @levers[index].profile = Frozen.of(Profile.of(cam))
}

spec fn stay_measured(was: Cam, now: Cam, changes: [Change]) -> Bool {
  every at in 0..full_turn {
    if was.points[at] is :measured(_) and not changes.has(:unmark(at)) {
      now.points[at] == was.points[at]
    }
  }
}

// Returns what the changes make of a drawing, in their order, or none if any one is refused.
spec fn after_all(was: Drawing, changes: [Change]) -> Drawing? {
  last = changes.last() else return was
  after(try after_all(was, changes[..changes.size - 1]), last)
}

proof fn stays_refused(was: Drawing, changes: [Change], count: Int) {
  require 0 <= count <= changes.size
  claim if after_all(was, changes[..count]) is none { after_all(was, changes) is none }

  if count < changes.size { stays_refused(was, changes[..changes.size - 1], count) }
}
