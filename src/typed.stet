// Reads what the conservator types. A number that would have to be rounded is refused.
import ./cam { StretchCopy }
import ./linkage { Length, PivotSide }
import ./units { Degree, Mm, Radius, full_turn, wrap }

pub table Mistake | message: Str {
  angle           | "An angle is a whole number of degrees, from 0 to 360."
  length          | "A length is in mm, with up to three decimal places, such as 24.125."
  radius          | "A radius is from 1 to 500 mm, with up to three decimal places."
  pair            | "Type an angle, a space and a radius, such as 90 24.125."
  row             | "Each row needs one angle and one radius. Leave out any row with a blank."
  name            | "A cam needs a short name, with no slashes."
  roller          | "A roller's diameter is from 0.1 to 500 mm."
  clearance       | "The lift above which a lever is up is from 0 to 500 mm."
  lever_length    | "A pivot's distance or an arm is from 1 to 2,000 mm, with up to three decimals."
  half_a_lever    | "Give both the pivot's distance and the arm, or leave both blank."
  side            | "The pivot's side is left or right."
  three_angles    | "Type three angles: the stretch's start, its end, and where its start goes."
  direction       | "Only the word back may follow the three angles."
}

pub fn angle(text: Str) -> Degree {
  degrees = text.trim().trim_suffix("°").to_int() else fail Mistake.angle
  if not (0 <= degrees <= full_turn) { fail Mistake.angle }
  wrap(degrees)
}

pub fn length(text: Str) -> Mm { Mm.read(text.trim()) else fail Mistake.length }

pub fn radius(text: Str) -> Radius {
  number = Mm.read(text.trim()) else fail Mistake.radius
  Radius.of(number) else fail Mistake.radius
}

pub fn lever_length(text: Str) -> Length {
  number = Mm.read(text.trim()) else fail Mistake.lever_length
  Length.of(number) else fail Mistake.lever_length
}

pub fn side(text: Str) -> PivotSide {
  if text.is_blank() { return :right }
  PivotSide.from_name(text.trim().lower_ascii()) else fail Mistake.side
}

// Reads a line of pairs, or two columns that have been pasted in.
pub fn measurements(text: Str) -> List<(Degree, Radius)> {
  // A blank or an extra cell would put each number after it in the wrong column.
  rows = text.lines().filter(row => not row.is_blank())
  if rows.size > 1 and rows.any(row => row.words().count() != 2) { fail Mistake.row }

  words = text.words().list()
  if words.is_empty() or words.size % 2 != 0 { fail Mistake.pair }

  List.filled_by(words.size / 2, pair => (angle(words[pair * 2]), radius(words[pair * 2 + 1])))
}

// Reads three angles, and then the word "back" if the copy runs the other way.
pub fn stretch_copy(text: Str) -> StretchCopy {
  words = text.words().list()
  is_back = words.last()?.lower_ascii() == "back"
  count = if is_back { words.size - 1 } else { words.size }
  if count < 3 { fail Mistake.three_angles }
  if count > 3 { fail Mistake.direction }

  StretchCopy { first: angle(words[0]), last: angle(words[1]), to: angle(words[2]), is_back }
}

expect measurements("90 24.125") == [(90, 24.125)]
expect measurements(" 360° 20\t10 21.5 ") == [(0, 20), (10, 21.5)]
expect measurements("0\t20\n\n10\t21.5\n") == [(0, 20), (10, 21.5)]
expect measurements("90") fails :pair
expect measurements("10 20 30 40\n21 22 23 24") fails :row
expect measurements("90.5 20") fails :angle
expect measurements("361 20") fails :angle
expect measurements("90 20.0005") fails :radius
expect measurements("90 20,5") fails :radius
expect measurements("90 0") fails :radius
expect length("-1.5") == -1.5
expect stretch_copy("60 120 240") == StretchCopy { first: 60, last: 120, to: 240 }
expect stretch_copy(" 360° 5°\t7 Back ") == StretchCopy { first: 0, last: 5, to: 7, is_back: true }
expect stretch_copy("60 120 back") fails :three_angles
expect stretch_copy("60 120 240 300") fails :direction
expect stretch_copy("60 120 240 back back") fails :direction
expect stretch_copy("-1 120 240") fails :angle
