// Compares the levers' timing, pair by pair, at every whole degree of the shaft.
import ./lever { Lever }
import ./shaft { Rule, Shaft }
import ./units { Degree, full_turn }

// `first` and `second` are places on the shaft, and `first` is the lower.
pub data Pair { first: Size, second: Size, conflicts: [Bool; full_turn] }

table breaks(rule: Rule, is_first_up: Bool, is_second_up: Bool) -> Bool {
  :apart               | true  | true  => true
  :first_within_second | true  | false => true
  :second_within_first | false | true  => true
  _                    | _     | _     => false
}

spec fn is_up(lever: Lever, at: Int) -> Bool {
  lever.profile.lift(at - lever.phase) > lever.clearance
}

spec fn obeys(shaft: Shaft, first: Size, second: Size, at: Int) -> Bool {
  (a, b) = (is_up(shaft.levers[first], at), is_up(shaft.levers[second], at))
  match shaft.rules[second][first] {
    :apart => not (a and b)
    :first_within_second => b or not a
    :second_within_first => a or not b
    :independent => true
  }
}

spec fn is_exact(shaft: Shaft, pair: Pair) -> Bool {
  pair.first < pair.second < shaft.levers.size and every at in 0..full_turn {
    pair.conflicts[at] == not obeys(shaft, pair.first, pair.second, at)
  }
}

fn compare(shaft: Shaft, first: Size, second: Size) -> Pair {
  require first < second < shaft.levers.size
  claim result.first == first and result.second == second and is_exact(shaft, result)

  rule = shaft.rules[second][first]
  var conflicts = [false; full_turn]
  for at in 0..full_turn {
    conflicts[at] = breaks(rule, shaft.levers[first].is_up(at), shaft.levers[second].is_up(at))
  }

  Pair { first, second, conflicts }
}

spec fn has_pair(pairs: [Pair], first: Int, second: Int) -> Bool {
  any pair in pairs { pair.first == first and pair.second == second }
}

pub fn pairs(shaft: Shaft) -> List<Pair> {
  // No pair of levers is left out, no conflict is missed, and none is made up.
  claim every second in 0..shaft.levers.size {
    every first in 0..second { has_pair(result, first, second) }
  }

  claim every pair in result { is_exact(shaft, pair) }

  var found = List<Pair>()
  for second in 0..shaft.levers.size {
    for first in 0..second { found.push(compare(shaft, first, second)) }
  }

  found
}

// Two levers that would jam each other never do so unreported.
pub proof fn no_silent_jam(shaft: Shaft, first: Size, second: Size, at: Degree) {
  require first < second < shaft.levers.size, shaft.rules[second][first] is :apart
  require shaft.levers[first].lift(at) > shaft.levers[first].clearance
  require shaft.levers[second].lift(at) > shaft.levers[second].clearance

  claim any pair in pairs(shaft) {
    pair.involves(first) and pair.involves(second) and pair.has_conflict()
  }

  prove has_pair(pairs(shaft), first, second)
}

pub fn Pair.involves(self, index: Size) -> Bool { @first == index or @second == index }

pub fn Pair.has_conflict(self) -> Bool { @conflicts.has(true) }

pub fn Pair.rule(self, shaft: Shaft) -> Rule { shaft.rules[@second][@first] }

// If so, finding no conflict doesn't show that there's none.
pub fn Pair.is_in_doubt(self, shaft: Shaft) -> Bool {
  shaft.levers[@first].is_in_doubt() or shaft.levers[@second].is_in_doubt()
}
