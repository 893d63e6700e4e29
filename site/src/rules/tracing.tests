import ../testing/carvings { ring }
import ./cutters { Cut }
import ./geometry { bounds, depth_inside }
import ./rubble { Rubble }

expect openings(Shell([])).is_empty()

test "a circle's opening is round" {
  [outline] = openings(Shell([Cut { cutter: :circle, x: 20, y: -10 }])) else panic("one opening")
  for point in outline {
    expect point.minus(Point { x: 20.0, y: -10.0 }).length().is_near(11.0, 0.2)
  }
}

test "a ring leaves one opening, and drops the square inside it" {
  shell = Shell(ring)
  expect openings(shell).size == 1
  [[piece]] = Rubble(Shell([]), shell).pieces() else panic("one piece")
  (low, high) = bounds(piece)
  expect low.x.is_near(-11.1, 0.01) and high.y.is_near(11.1, 0.01)
}

test "the thread between two cuts that meet exactly is wide enough to draw" {
  half = Cut { cutter: :slot, x: 22, y: -15 }
  [left, right] = openings(Shell([half, half.mirrored()])) else panic("two openings")
  expect bounds(left).1.x.is_near(-0.1, 0.01) and bounds(right).0.x.is_near(0.1, 0.01)
}

test "the outlines hold each open grain once, and no shell" (cuts: [Cut; 5]) {
  shell = Shell(cuts)
  outlines = openings(shell)
  for grain in 0..grain_count by 13 {
    count = outlines.count(outline => depth_inside(outline, place_of(grain)) > 0.0)
    expect count == if shell.is_held[grain] { 0 } else { 1 }
  }
}
