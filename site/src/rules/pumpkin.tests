import ../testing/carvings { Radius, facing, frame_of, ring }
import ../testing/records { expect_recorded, summary_of }
import ./cutters { CutSize, Cutter, Turn }
import ./geometry { Point, bounds, depth_inside }
import ./grid { columns, grain_at, grain_count, place_of }
import ./rubble { Rubble }

test "the order of the cuts doesn't matter, and nor does cutting twice" (a: Cut, b: Cut, c: Cut) {
  expect Pumpkin([a, b, c]).face_on(7) == Pumpkin([c, a, b, a]).face_on(7)
}

test "by the last day an eye has sunk, and is more shut" {
  pumpkin = Pumpkin([Cut { cutter: :circle, y: -20 }])
  (fresh_top, fresh_bottom) = bounds(pumpkin.face_on(0)[0])
  (top, bottom) = bounds(pumpkin.face_on(last_day)[0])
  expect fresh_top.y.is_near(-31.0, 0.2) and fresh_bottom.y.is_near(-9.0, 0.2)
  expect top.y > fresh_top.y + 8.0 and bottom.y - top.y < 20.0
}

test "on a whole day, the face that's drawn is the face that's judged" (cut: Cut, day: Day) {
  pumpkin = Pumpkin([cut])
  expect pumpkin.face_under(pumpkin.sag_at(F64(day))) == pumpkin.face_on(day)
}

test "the shell between two cuts falls out if their tips cross at both ends" {
  cuts = each(facing(:smile, 3, -12), facing(:moon, 2, -4), facing(:smile, 8, -26))
  [opening] = Pumpkin(cuts).openings else panic("there should be one opening")
  for y in cuts[1].y..=10 {
    expect depth_inside(opening, Point { x: 0.0, y: F64(y) }) > 0.0
  }
}

test "it stays if the tips miss, or meet exactly, whether on a grain or between two" {
  unequal: List<Cut> = [
    Cut { cutter: :smile, y: 10, size: 3 },
    Cut { cutter: :smile, x: 16, y: -18, turn: 36, size: 7 },
  ]
  cuts = each(facing(:smile, 3, -15), facing(:smile, 5, -18), unequal)
  expect Shell(cuts).is_held[grain_at(0, -3)] and Pumpkin(cuts).openings.size == 2
}

// The grains of shell that stay, and have an opening beside them.
fn shore_of(shell: Shell) -> List<Point> {
  List
    .filled_by(grain_count - 2 * columns, index => index + columns)
    .filter(grain => shell.is_held[grain])
    .filter(grain => [-1, 1, -columns, columns].any(step => not shell.is_held[grain + step]))
    .map(grain => place_of(grain))
}

test "a cut in a fallen piece's hole, three grains clear of the shell, changes no opening" (
  frame_turn: Turn,
  radii: [Radius; 4],
  cutter: Cutter,
  turn: Turn,
  size: CutSize,
  heading: Turn,
) {
  frame = frame_of(frame_turn, radii)
  (before, shore) = (Pumpkin(frame), shore_of(Shell(frame)))
  expect Rubble(Shell([]), before.shell).is_in.has(true)

  // The cut is made smaller until it fits, and is then tried as far out as it can go.
  var cut = Cut { cutter, turn, size }
  while not is_clear_of(cut, shore) and cut.size > 1 { cut = cut.sized(cut.size - 1) }
  if not is_clear_of(cut, shore) { return }
  var furthest = cut
  for distance in 1..40 {
    moved = cut.moved_near(Point { x: F64(distance), y: 0.0 }.turned(5 * heading))
    if not is_clear_of(moved, shore) { break }
    furthest = moved
  }

  for extra in [cut, furthest] {
    after = Pumpkin(frame + [extra])
    for day in 0..=last_day { expect after.face_on(day) == before.face_on(day) }
  }
}

fn is_clear_of(cut: Cut, shore: [Point]) -> Bool {
  outline = cut.outline()
  shore.all(place => depth_inside(outline, place) <= -3.0)
}

// A portrait is made by the same code as the player's face, so no comparison of the two would
// notice a change to a cutter or to the mesh. The faces in this file would.
const recorded_faces: Str = embed "recorded/faces.txt"

// Each cutter makes two cuts, which don't meet. Between them, the turned ones have every size.
fn recorded_carvings() -> List<(Text, List<Cut>)> {
  var carvings = List<(Text, List<Cut>)>()
  for index, name in "triangle circle wedge leaf moon slot smile grin fangs".words() {
    cutter = Cutter.from_name(name) else panic("there's no cutter called {name}")
    turned = Cut { cutter, x: -9, y: -22 }.turned_to(index * 4 - 1).sized(9 - index)
    carvings.push((name, [Cut { cutter, x: 3, y: 30 }, turned]))
  }

  carvings.push(("ring", ring))
  carvings.push(
    (
      "edges",
      [
        Cut { cutter: :grin, x: 54, y: -40, turn: -9, size: 9 },
        Cut { cutter: :fangs, x: -54, y: 40, turn: -30, size: 9 },
      ],
    )
  )
  carvings
}

fn face_lines() -> List<Text> {
  recorded_carvings().flat_map(((name, cuts)) => {
    pumpkin = Pumpkin(cuts)
    List.filled_by(last_day + 1, day => "{name} on day {day}: {summary_of(pumpkin.face_on(day))}")
  })
}

test "cuts give the faces that they always have, on every day" {
  expect_recorded(face_lines(), recorded_faces)
}
