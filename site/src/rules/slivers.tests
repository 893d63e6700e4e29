// No sliver is left of a fallen piece, so cutting where it was changes nothing.
import ../testing/carvings { Radius, frame_of }
import ./cutters { Cut, CutSize, Cutter, Turn }
import ./geometry { Point, depth_inside }
import ./grid { place_of }
import ./mesh { last_day }
import ./pumpkin { Pumpkin }
import ./rubble { Rubble }
import ./shell { Shell }

// The grains of shell that stay, and have an opening beside them.
fn shore_of(shell: Shell) -> List<Point> {
  List
    .filled_by(grain_count - 2 * columns, index => index + columns)
    .filter(grain => shell.is_held[grain])
    .filter(grain => [-1, 1, -columns, columns].any(step => not shell.is_held[grain + step]))
    .map(grain => place_of(grain))
}

fn is_clear_of(cut: Cut, shore: [Point]) -> Bool {
  outline = cut.outline()
  shore.all(place => depth_inside(outline, place) <= -3.0)
}

test "a cut in a fallen piece's hole, three grains clear of the shell, changes no opening" (
  frame_turn: Turn,
  radii: [Radius; 4],
  cutter: Cutter,
  turn: Turn,
  size: CutSize,
  heading: Turn,
) {
  frame = frame_of(frame_turn, radii)
  (before, shore) = (Pumpkin(frame), shore_of(Shell(frame)))
  expect Rubble(Shell([]), before.shell).is_in.has(true)

  // The cut is made smaller until it fits, and is then tried as far out as it can go.
  var cut = Cut { cutter, turn, size }
  while not is_clear_of(cut, shore) and cut.size > 1 { cut = cut.sized(cut.size - 1) }
  if not is_clear_of(cut, shore) { return }
  var furthest = cut
  for distance in 1..40 {
    moved = cut.moved_near(Point { x: F64(distance), y: 0.0 }.turned(5 * heading))
    if not is_clear_of(moved, shore) { break }
    furthest = moved
  }

  for extra in [cut, furthest] {
    after = Pumpkin(frame + [extra])
    for day in 0..=last_day { expect after.face_on(day) == before.face_on(day) }
  }
}
