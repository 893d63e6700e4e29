import ../testing/carvings { Radius, frame_of, ring }
import ./cutters { Cut, Turn }
import ./geometry { bounds }
import ./grid { place_of }

test "a piece is newly dropped when it's cut free, and not when its hole is changed" {
  (hanging, free) = (Shell(ring[..3]), Shell(ring))
  widened = Shell(ring[..3] + [ring[3].moved_to(17, 0)])
  expect Rubble(hanging, free).pieces() == Rubble(Shell([]), free).pieces()
  for shell in [free, widened] { expect Rubble(Shell([]), shell).pieces().size == 1 }
  expect Rubble(free, widened).pieces().is_empty()
}

// A piece is filled where an odd number of its outlines go round.
fn expect_drawn(rubble: Rubble, should_be: fn(Int) -> Bool) {
  pieces = rubble.pieces()
  for grain in 0..grain_count by 13 {
    is_drawn =
      pieces.any(piece => piece.count(it => depth_inside(it, place_of(grain)) > 0.0) % 2 == 1)
    expect is_drawn == should_be(grain)
  }

  expect pieces.all(piece => piece.all(outline => outline.all(point => point.length() < 80.0)))
}

fn expect_only_shell_tumbles(earlier: [Cut], later: [Cut]) {
  (before, after) = (Shell(earlier), Shell(later))
  expect_drawn(Rubble(before, after), grain => before.is_held[grain] and after.has_dropped(grain))
}

test "what tumbles at a change is just the shell that was there, and is now cut off" (
  turn: Turn,
  radii: [Radius; 4],
  one: Cut,
  other: Cut,
) {
  frame = frame_of(turn, radii)
  hole = Cut { cutter: one.cutter, size: 1 }
  carvings = [
    frame[..3] + [hole],
    frame + [hole],
    frame + [one],
    frame + [other],
    frame[1..] + [other],
  ]
  for index in 1..carvings.size {
    expect_only_shell_tumbles(carvings[index - 1], carvings[index])
    expect_only_shell_tumbles(carvings[index], carvings[index - 1])
  }
}

test "a falling piece stays whole if its hole is cut, and loses just the part that's put back" {
  rubble = Rubble(Shell(ring[..3]), Shell(ring))
  expect rubble.left_by(Shell(ring + [Cut { cutter: :slot }])).pieces() == rubble.pieces()
  expect rubble.left_by(Shell(ring[1..] + [Cut { cutter: :circle, size: 1 }])).pieces().is_empty()

  // The right side of the ring moves to the middle of the square.
  [[half]] =
    rubble.left_by(Shell(ring[..3] + [ring[3].moved_to(0, 0)])).pieces() else panic("one piece")
  (low, high) = bounds(half)
  expect low.x.is_near(-11.1, 0.01) and high.x.is_near(-3.9, 0.01)
}
