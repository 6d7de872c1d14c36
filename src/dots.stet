// Line drawing in Braille characters. Each cell is two dots wide and four high, so dots are square.
import vectors { Vec2 }
import extra/tui { Frame, Style }

// Places are in dots, from the top left. Whatever falls outside is left out.
pub type Dots { columns: Size, rows: Size, cells: List<Cell> }

// A cell has one style, which is that of the last line drawn through it.
type Cell { bits: u8 = 0, style: Style = Style {} }

const blank: u32 = 0x2800
const dot_bits: [[u8; 2]; 4] = [[0x01, 0x08], [0x02, 0x10], [0x04, 0x20], [0x40, 0x80]]

pub fn Dots.new(columns: Size, rows: Size) -> Dots {
  Dots { columns, rows, cells: List.filled(columns * rows, Cell {}) }
}

fn dot_of(place: Vec2<F64>) -> (Int, Int) {
  (place.x.round().to_int_clamped(), place.y.round().to_int_clamped())
}

// Returns the column and the row of the cell that a place is in.
pub fn cell_of(place: Vec2<F64>) -> (Int, Int) {
  (x, y) = dot_of(place)
  (x.floor_div(2), y.floor_div(4))
}

pub fn Dots.dot(edit self, place: Vec2<F64>, style: Style) {
  (x, y) = dot_of(place)
  if not (0 <= x < @columns * 2 and 0 <= y < @rows * 4) { return }

  edit cell = @cells[y / 4 * @columns + x / 2]
  cell = Cell { bits: cell.bits | dot_bits[y % 4][x % 2], style }
}

pub fn Dots.line(edit self, from: Vec2<F64>, to: Vec2<F64>, style: Style) {
  steps = (to - from).length().ceil().to_int_clamped(low: 1)
  for step in 0..=steps { @dot(from.mix(to, F64(step) / F64(steps)), style) }
}

pub fn Dots.paint(self, edit frame: Frame, first_column: Int = 0) {
  for index, cell in @cells {
    if cell.bits == 0 { continue }
    char = Char.of(blank + u32(cell.bits)) else panic("each pattern is a character")
    frame.put(first_column + index % @columns, index / @columns, "{char}", cell.style)
  }
}
