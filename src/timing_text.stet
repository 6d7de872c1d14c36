// Puts a pair's rule and its conflicts into words. Where there's a width to keep to, it's the names
// that are shortened, so that they can't hide the rest.
import extra/tui
import ./shaft { Rule, Shaft }
import ./stretches
import ./timing { Pair }

// The whole rule fits in `columns`.
pub fn rule(pair: Pair, shaft: Shaft, columns: Size = Size.largest()) -> Text {
  rule_words(pair.rule(shaft), names_in_rule(pair, shaft, columns))
}

// Returns whether the rule fits in `columns` with both of its names whole.
pub fn rule_fits(pair: Pair, shaft: Shaft, columns: Size) -> Bool {
  names_in_rule(pair, shaft, columns) == Names.of(pair, shaft)
}

fn names_in_rule(pair: Pair, shaft: Shaft, columns: Size) -> Names {
  Names.of(pair, shaft).fitted_beside(rule_words(pair.rule(shaft), Names {}), columns)
}

fn rule_words(kind: Rule, names: Names) -> Text {
  Names { first, second } = names
  match kind {
    :apart => "{first} and {second} are never up together"
    :first_within_second => "{first} is up only while {second} is"
    :second_within_first => "{second} is up only while {first} is"
    :independent => "{first} and {second} are independent"
  }
}

pub fn places(pair: Pair) -> Text? { stretches.describe(at => pair.conflicts[at]) }

// The first stretch fits in `columns`, along with the sign that any others were cut off.
pub fn conflict(pair: Pair, shaft: Shaft, columns: Size = Size.largest()) -> Text? {
  found = stretches.find(at => pair.conflicts[at])
  first = try found.first()
  must_fit = if found.size > 1 { "{first.text()},…" } else { first.text() }
  names = Names.of(pair, shaft).fitted_beside(conflict_words(Names {}, must_fit), columns)
  conflict_words(names, stretches.join(found))
}

fn conflict_words(names: Names, at: Str) -> Text {
  "{names.first} and {names.second} conflict at {at}"
}

// With blank names, a sentence has only the words that they have to fit beside.
type Names { first: Text = "", second: Text = "" }

fn Names.of(pair: Pair, shaft: Shaft) -> Names {
  Names { first: shaft.levers[pair.first].name, second: shaft.levers[pair.second].name }
}

// Each name gets half of the room that the words leave, and any that the other doesn't need.
fn Names.fitted_beside(self, words: Str, columns: Size) -> Names {
  room = max(columns - tui.display_width(words), 0)
  first = tui.truncate(@first, max(room / 2, room - tui.display_width(@second)))
  Names { first, second: tui.truncate(@second, room - tui.display_width(first)) }
}
