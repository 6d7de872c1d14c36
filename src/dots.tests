import vectors { vec2 }

test "a line is drawn dot by dot, and clipped" {
  var dots = Dots.new(2, 1), frame = Frame.new((2, 1))
  dots.line(vec2(-5.0, -5.0), vec2(9.0, 9.0), Style {})
  dots.paint(edit frame)
  expect frame.text().trim() == "⠑⢄"
}
