import ./geometry { depth_inside }

test "a cut is sized, then turned, then moved" {
  tip = Cut { cutter: :triangle, x: 10, y: -20, turn: 18, size: 7 }.outline()[0]
  expect tip.x.is_near(28.0, 1e-9) and tip.y.is_near(-20.0, 1e-9)
}

test "every cut has its middle well inside it" (cut: Cut) {
  expect depth_inside(cut.outline(), cut.middle()) > 1.0
}

test "a mirrored cut is the cut's reflection" (cut: Cut) {
  reflection = cut.mirrored().outline()
  for corner in cut.outline() {
    expect depth_inside(reflection, Point { x: -corner.x, y: corner.y }).abs() < 1e-6
  }
}

const circle = Cut { cutter: :circle }

expect circle.moved_to(500, -500) == Cut { cutter: :circle, x: 54, y: -40 }
expect [-37, -36, 36, 37, 72].map(notches => circle.turned_to(notches).turn) == [35, 36, 36, -35, 0]
expect [0, 4, 10].map(size => circle.sized(size).size) == [1, 4, 9]

expect circle.is_same_hole(circle.turned_to(7)) and not circle.is_same_hole(circle.sized(6))
expect Cut { cutter: :slot, turn: -2 }.is_same_hole(Cut { cutter: :slot, turn: 34 })
expect not Cut { cutter: :moon, turn: -2 }.is_same_hole(Cut { cutter: :moon, turn: 34 })

// The claims about hints and mirroring rely on this. A circle is a polygon, so its corners may
// stand a hair outside those of one that's turned.
test "cuts are the same hole just when their outlines agree" (cut: Cut, other: Cut) {
  turned = List.filled_by(73, notch => Cut { ..cut, turn: notch - 36 })
  changed = [
    Cut { ..cut, cutter: other.cutter },
    Cut { ..cut, x: other.x },
    Cut { ..cut, y: other.y },
    Cut { ..cut, size: other.size },
  ]
  outline = cut.outline()
  for rival in turned + changed {
    agrees = rival.outline().all(corner => depth_inside(outline, corner).abs() < 0.1)
    expect cut.is_same_hole(rival) == agrees
  }
}
