import ./lever { Settings }
import ./timing_text
import ./units { wrap }

// Adds a lever that's up for exactly `width` degrees of the shaft, beginning at `start`.
fn add_pulse(edit shaft: Shaft, start: Degree, width: Int) {
  shaft.add(Settings { name: "L{shaft.levers.size}", roller: 0.1, phase: start, clearance: 0.1 })
  shaft.redraw(shaft.levers.size - 1, [
    :place(350, :lift(0)),
    :place(359, :lift(0.09)),
    :place(0, :lift(0.15)),
    :place(wrap(width - 1), :lift(0.15)),
    :place(wrap(width), :lift(0.09)),
    :place(wrap(width + 9), :lift(0)),
  ])
}

fn reports(shaft: Shaft) -> List<Text> {
  pairs(shaft).filter_map(pair => timing_text.conflict(pair, shaft))
}

test "an overlap of one degree is found, wherever it is" (at: Degree) {
  var shaft = Shaft.new(Settings { name: "Idle" })
  add_pulse(edit shaft, wrap(at - 29), 30)
  add_pulse(edit shaft, at, 30)
  add_pulse(edit shaft, wrap(at + 30), 30)
  expect reports(shaft) == ["L1 and L2 conflict at {at}°"]
}

test "each rule finds its own conflicts" {
  var shaft = Shaft.new(Settings { name: "Idle" })
  add_pulse(edit shaft, 350, 30)
  add_pulse(edit shaft, 10, 30)
  (rule, expected): (Rule, List<Text>) = each(
    (:apart, ["L1 and L2 conflict at 10–19°"]),
    (:first_within_second, ["L1 and L2 conflict at 350–9°"]),
    (:second_within_first, ["L1 and L2 conflict at 20–39°"]),
    (:independent, []),
  )
  shaft.set_rule(1, 2, rule)
  expect reports(shaft) == expected

  // The rule stays with its levers when their places change.
  shaft.remove(0)
  expect reports(shaft) == expected
}

test "a lever that's exactly at its clearance isn't up" {
  var shaft = Shaft.new(Settings { name: "A", clearance: 1 })
  shaft.add(Settings { name: "B" })
  for index in 0..2 { shaft.redraw(index, [:place(0, :measured(21))]) }
  expect reports(shaft) == []
  shaft.configure(0, Settings { name: "A", clearance: 0.999 })
  expect reports(shaft) == ["A and B conflict at 0–359°"]
}
