// What holds a piece in the pumpkin. Pieces that only thin tips cut off are in rings.tests.
import ../testing/carvings { ring }
import ./cutters { Cut }
import ./grid { grain_at }
import ./shell { Shell }

test "a piece stays while one side holds it, and falls when that's cut" {
  middle = grain_at(0, 0)
  expect Shell(ring[..3]).is_held[middle] and Shell(ring[..3]).solidity(middle) == 1.0
  shell = Shell(ring)
  expect shell.has_dropped(middle) and shell.solidity(middle) == 0.0
  expect List.filled_by(grain_count, grain => shell.has_dropped(grain)).count(it => it) == 23 * 23
}

test "two cuts that meet exactly leave a thread, which holds a piece until they overlap" {
  for (x, is_held) in [(22, true), (21, false)] {
    half = Cut { cutter: :slot, x, y: -15 }
    expect Shell([half, half.mirrored()] + ring[1..]).is_held[grain_at(0, 0)] == is_held
  }
}

test "a corner doesn't hold a piece" {
  var is_cut = List.filled(grain_count, false)
  for (x, y) in [(-1, 0), (1, 0), (0, -1), (0, 1)] { is_cut[grain_at(x, y)] = true }
  is_held = held_grains(is_cut)
  expect not is_held[grain_at(0, 0)] and is_held[grain_at(1, 1)]
}
