test "taking hold of the knob doesn't turn the cut" (cut: Cut) {
  expect Grip.turning.dragged(cut, knob_of(cut)) == cut.turned_to(cut.turn)
}

const leaf = Cut { cutter: :leaf, x: 10, y: 10 }

expect Grip.turning.dragged(leaf, Point { x: 50.0, y: 10.0 }).degrees() == 90
expect Grip.turning.dragged(leaf, Point { x: 0.0, y: 0.0 }).degrees() == -45

expect Grip.carrying(Point { x: 3.0, y: 0.0 }).dragged(leaf, Point { x: -20.4, y: 99.0 })
  == Cut { cutter: :leaf, x: -17, y: 40 }
