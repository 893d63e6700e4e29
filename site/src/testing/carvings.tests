// Carvings that the tests of several files share.
import ../rules/cutters { Cut, Turn }
import ../rules/geometry { Outline, Point }

// Round 1's eyes, with its smile at this height. At 16, the face wins that round outright.
pub fn face_at(smile: Int) -> List<Cut> {
  [-28, 28].map(x => Cut { cutter: :triangle, x, y: -18 }) + [Cut { cutter: :smile, y: smile }]
}

// The code of `face_at(16)`, and the addresses of its two dares.
pub const face_code = "03001a16240500521624050636382405"
pub const face_dare = "/?dare={face_code}"
pub const blind_dare = "/?blind-dare={face_code}"

// The largest dare, whose cuts leave little of the face.
pub const twelve_circles: List<Cut> =
  List.filled_by(12, at => Cut { cutter: :circle, x: at % 4 * 26 - 39, y: at / 4 * 26 - 22 })

// Four slots round a square of shell, whose middle is at the origin.
pub const ring: List<Cut> = [
  Cut { cutter: :slot, y: -15 },
  Cut { cutter: :slot, y: 15 },
  Cut { cutter: :slot, x: -15, turn: 18 },
  Cut { cutter: :slot, x: 15, turn: 18 },
]

// How far a slot is from the middle of the piece that it cuts round. The furthest barely overlap.
pub type Radius = Int where 26 <= it <= 34

// Four long slots round a piece of shell, at any angle.
pub fn frame_of(turn: Turn, radii: [Radius]) -> List<Cut> {
  List.filled_by(4, side => {
    slot = Cut { cutter: :slot, size: 9 }.turned_to(turn + 18 * side)
    slot.moved_near(Point { x: 0.0, y: F64(radii[side]) }.turned(slot.degrees()))
  })
}

// Four small moons, this far from the middle, whose tips point at the corners of a square.
pub fn four_moons(distance: Int) -> List<Cut> {
  [(0, distance, 0), (0, -distance, 36), (-distance, 0, 18), (distance, 0, -18)].map(
    ((x, y, turn)) => Cut { cutter: :moon, x, y, turn, size: 3 }
  )
}

// An opening that no cutter makes, whose area is easy to work out.
pub fn rectangle(x: F64, y: F64, width: F64, height: F64) -> Outline {
  [
    Point { x, y },
    Point { x: x + width, y },
    Point { x: x + width, y: y + height },
    Point { x, y: y + height },
  ]
}
