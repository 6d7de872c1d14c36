// Turns a set of degrees into words.
import ./units { Degree, full_turn, wrap }

// A stretch that crosses 0° has its last degree below its first.
pub data Stretch { first: Degree, last: Degree }

pub fn Stretch.text(self) -> Text {
  if @first == @last { "{@first}°" } else { "{@first}–{@last}°" }
}

pub fn join(found: [Stretch]) -> Text { found.map(stretch => stretch.text()).join(", ") }

pub fn find(is_marked: fn(Degree) -> Bool) -> List<Stretch> {
  var found = List<Stretch>()
  for first in 0..full_turn {
    if not is_marked(first) or is_marked(wrap(first - 1)) { continue }

    var last = wrap(first)
    while is_marked(wrap(last + 1)) { last = wrap(last + 1) }
    found.push(Stretch { first, last })
  }

  if found.is_empty() and is_marked(0) {
    [Stretch { first: 0, last: full_turn - 1 }]
  } else {
    found
  }
}

// Returns text such as "12°, 350–5°", or none if no degree is marked.
pub fn describe(is_marked: fn(Degree) -> Bool) -> Text? {
  found = find(is_marked)
  if found.is_empty() { none } else { join(found) }
}

expect describe(_ => false) is none
expect describe(_ => true) == "0–359°"
expect describe(at => at == 12 or at >= 350 or at <= 5) == "12°, 350–5°"

test "each marked degree is in one stretch, and no other is in any" (
  marked: List<Degree>,
  is_inverted: Bool,
) {
  found = find(at => marked.has(at) != is_inverted)
  for at in 0..full_turn {
    covering = found.count(it => wrap(at - it.first) <= wrap(it.last - it.first))
    expect covering == if marked.has(at) != is_inverted { 1 } else { 0 }
  }
}
