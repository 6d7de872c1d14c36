// The styles and symbols that all the views share. None of them relies on color alone.
import extra/tui { Style }
import ./cam { Point }

pub const curve = Style { color: :cyan }
pub const faint = Style { dim: true }
pub const cursor = Style { color: :yellow, bold: true }
pub const trouble = Style { color: :red, bold: true }
pub const highlight = Style { color: :red, reverse: true }

pub table symbol(point: Point) -> Str {
  :free        => ""
  :measured(_) => "◆"
  :edge(_)     => "○"
  :lift(_)     => "+"
}

pub fn point_style(point: Point, is_too_tight: Bool) -> Style {
  if is_too_tight {
    highlight
  } else {
    Style { color: if point is :measured(_) { :green } else { :usual } }
  }
}
