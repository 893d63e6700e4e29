// The judge's squared paper, on which a face's openings are shaded in.
import ./geometry { Outline, Point, crossing }

// The paper reaches lower than the fresh pumpkin does, to leave room for the sag.
const left = -80.0
const top = -60.0
const squares_a_grain = 2.0
const side = 320
pub const square_count = side * side

pub type Sheet { pub readonly is_open: List<Bool> }
  claim @is_open.size == square_count

// A square is open if its middle is inside an outline. Along a row, that changes at every edge.
pub fn Sheet.new(face: [Outline]) -> Sheet {
  var is_open = List.filled(square_count, false)
  for outline in face {
    for index, from in outline {
      mark_edge(from, outline[(index + 1) % outline.size], edit is_open)
    }
  }

  for row in 0..side {
    for square in row * side + 1..(row + 1) * side {
      is_open[square] = is_open[square] != is_open[square - 1]
    }
  }

  Sheet { is_open }
}

// In each row that the edge crosses, flips the first square to its right.
fn mark_edge(from: Point, to: Point, edit flips: [Bool]) {
  for row in square_at(min(from.y, to.y) - top)..=square_at(max(from.y, to.y) - top) {
    x = crossing(from, to, top + (F64(row) + 0.5) / squares_a_grain) else continue
    square = row * side + square_at(x - left + 0.5 / squares_a_grain)
    flips[square] = not flips[square]
  }
}

fn square_at(grains: F64) -> Int {
  (grains * squares_a_grain).floor().to_int_clamped(0, side - 1)
}
