// falling.tests checks that a ring drops its piece. These check that nothing else changes.
import ./blind_contest { blind_rounds }
import ./contest { rounds }
import ./cutters { CutSize, Cutter, Turn }
import ./shell { Shell, by_grains_alone }
import ./tracing { openings }

// A face is worked out from these two, so it's then the same on every day.
fn expect_same_face(shell: Shell, other: Shell) {
  expect openings(shell) == openings(other)
  for grain in 0..grain_count { expect shell.solidity(grain) == other.solidity(grain) }
}

test "every round's portrait is exactly what the grains alone give" {
  set_time_limit(120s)
  for round in rounds + blind_rounds {
    for cuts in Set.of([round.champion, round.champion + round.decoys]) {
      expect_same_face(Shell(cuts), by_grains_alone(cuts))
    }
  }
}

type Offset = Int where -2 <= it <= 2

test "so is the face of two cuts whose tips cross or come close, unless a piece falls" (
  sizes: [CutSize; 2],
  turns: [Turn; 2],
  across: Offset,
  down: Offset,
) {
  for cutter in [Cutter.moon, :smile] {
    [one, other] =
      [0, 1].map(it => Cut { cutter, turn: turns[it], size: sizes[it] }) else panic("two cuts")
    place = Point { x: F64(across), y: F64(down) }
    cuts = [
      one.moved_near(one.outline()[0].times(-1.0)),
      other.moved_near(place.minus(other.outline()[0])),
    ]
    (shell, plain) = (Shell(cuts), by_grains_alone(cuts))
    if shell.is_held == plain.is_held { expect_same_face(shell, plain) }
  }
}

test "tips that cross at one end drop nothing" {
  cuts = [Cut { cutter: :smile, y: 10, size: 3 }, Cut { cutter: :smile, y: -14, turn: 35, size: 3 }]
  expect not joints_among(blades_of(cuts)).is_empty()
  expect_same_face(Shell(cuts), by_grains_alone(cuts))
}

test "cuts make no ring by way of a part that's beyond the face's edge" {
  // The edge passes through a notch in the fangs, and the shell in that notch is held from outside.
  cuts = [
    Cut { cutter: :fangs, x: 53, y: 40, turn: -8, size: 3 },
    Cut { cutter: :smile, x: 33, y: 40, turn: 26, size: 6 },
  ]
  expect Shell(cuts).is_held[grain_at(61, 25)]
}
