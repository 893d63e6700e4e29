import ../testing/carvings { ring }
import ../testing/records { expect_recorded, summary_of }
import ./cutters { Cutter }
import ./geometry { bounds }

test "the order of the cuts doesn't matter, and nor does cutting twice" (a: Cut, b: Cut, c: Cut) {
  expect Pumpkin([a, b, c]).face_on(7) == Pumpkin([c, a, b, a]).face_on(7)
}

test "by the last day an eye has sunk, and is more shut" {
  pumpkin = Pumpkin([Cut { cutter: :circle, y: -20 }])
  (fresh_top, fresh_bottom) = bounds(pumpkin.face_on(0)[0])
  (top, bottom) = bounds(pumpkin.face_on(last_day)[0])
  expect fresh_top.y.is_near(-31.0, 0.2) and fresh_bottom.y.is_near(-9.0, 0.2)
  expect top.y > fresh_top.y + 8.0 and bottom.y - top.y < 20.0
}

test "on a whole day, the face that's drawn is the face that's judged" (cut: Cut, day: Day) {
  pumpkin = Pumpkin([cut])
  expect pumpkin.face_under(pumpkin.sag_at(F64(day))) == pumpkin.face_on(day)
}

// A portrait is made by the same code as the player's face, so no comparison of the two would
// notice a change to a cutter or to the mesh. The faces in this file would.
const recorded_faces: Str = embed "recorded/faces.txt"

// Each cutter makes two cuts, which don't meet. Between them, the turned ones have every size.
fn recorded_carvings() -> List<(Text, List<Cut>)> {
  var carvings = List<(Text, List<Cut>)>()
  for index, name in "triangle circle wedge leaf moon slot smile grin fangs".words() {
    cutter = Cutter.from_name(name) else panic("there's no cutter called {name}")
    turned = Cut { cutter, x: -9, y: -22 }.turned_to(index * 4 - 1).sized(9 - index)
    carvings.push((name, [Cut { cutter, x: 3, y: 30 }, turned]))
  }

  carvings.push(("ring", ring))
  carvings.push(
    (
      "edges",
      [
        Cut { cutter: :grin, x: 54, y: -40, turn: -9, size: 9 },
        Cut { cutter: :fangs, x: -54, y: 40, turn: -30, size: 9 },
      ],
    )
  )
  carvings
}

fn face_lines() -> List<Text> {
  recorded_carvings().flat_map(((name, cuts)) => {
    pumpkin = Pumpkin(cuts)
    List.filled_by(last_day + 1, day => "{name} on day {day}: {summary_of(pumpkin.face_on(day))}")
  })
}

test "cuts give the faces that they always have, on every day" {
  expect_recorded(face_lines(), recorded_faces)
}
