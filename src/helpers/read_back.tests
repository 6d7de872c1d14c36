// Reads back what was worked out for a cam, drawn on a screen, or printed on a page.
import vectors { Vec2, vec2 }
import extra/tui { Frame, Style }
import ../profile { Profile }
import ../stretches
import ../units { Mm }

pub fn is_about(length: Mm, expected: Mm) -> Bool { (length - expected).abs() <= 0.005 }

pub fn tight_stretches(profile: Profile) -> Text? {
  stretches.describe(at => profile.is_too_tight(at))
}

pub data Cell { column: Int, row: Int, char: Char, style: Style }

// Returns the cells that aren't blank.
pub fn cells_of(frame: Frame) -> List<Cell> {
  var cells = List<Cell>()
  for row, runs in frame.runs() {
    var column = 0
    for run in runs {
      for char in run.text.chars {
        if char != ' ' { cells.push(Cell { column, row, char, style: run.style }) }
        column += 1
      }
    }
  }

  cells
}

// Returns the columns of a row that hold this character.
pub fn columns_with(cells: [Cell], row: Int, char: Char) -> Set<Int> {
  Set.of(cells.filter(cell => cell.row == row and cell.char == char).map(cell => cell.column))
}

// Where Unicode puts Braille's dots 1 to 8 in their cell.
const braille: [(Int, Int); 8] = [(0, 0), (0, 1), (0, 2), (1, 0), (1, 1), (1, 2), (0, 3), (1, 3)]

// Returns the places of the Braille dots, with two to a column and four to a row.
pub fn dots_of(cells: [Cell]) -> Set<(Int, Int)> {
  var dots = Set<(Int, Int)>()
  for cell in cells {
    bits = u8.of(Int(cell.char) - 0x2800) else continue
    for bit, (x, y) in braille {
      if ((bits >> bit) & 1) == 1 { dots.add((cell.column * 2 + x, cell.row * 4 + y)) }
    }
  }

  dots
}

pub fn between(text: Str, before: Str, after: Str) -> Str {
  rest = text.cut_text(before).1 else panic("there's no {before}")
  rest.cut_text(after).0
}

pub fn number(text: Str?) -> F64 { text?.to_float() else panic("that's not a number") }

// Returns the corners of a page's outline, in millimeters from the shaft's center.
pub fn printed_corners(page: Str) -> List<Vec2<F64>> {
  between(page, `<polygon points="`, `"`).words().map(corner => {
    (x, y) = corner.cut(',')
    vec2(number(x), number(y))
  })
}
