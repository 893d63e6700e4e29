import math { tau }
import ./face { face_edge }
import ./geometry { Point, depth_inside }
import ./grid { grain_at, place_of }

// The shell that dares' portraits were first made from, which knows nothing of rings. rings.tests
// compares with it, and it's here because only this module can build a Shell.
pub fn by_grains_alone(cuts: [Cut]) -> Shell {
  bites = Bites {
    of_cuts: cuts.map(cut => bite_of(cut)),
    of_rings: List.filled(grain_count, uncut),
  }

  depths = bites.deepest()
  is_held = held_grains(cut_grains(depths))
  has_sliver = List.filled_by(
    grain_count,
    grain => 0 < depths[grain] < parts_a_grain and clings(bites, is_held, grain),
  )
  Shell { depths, is_held, has_sliver }
}

fn open_count(shell: Shell) -> Int { shell.is_held.count(is_held => not is_held) }

expect open_count(Shell([])) == 0

// The slot is 44 by 8, and the grains on its edge stay.
expect open_count(Shell([Cut { cutter: :slot }])) == 43 * 7

test "no cut reaches past the face" (cut: Cut) {
  shell = Shell([cut])
  expect not shell.is_held[grain_at(cut.x, cut.y)]
  for grain, is_held in shell.is_held {
    if not is_held { expect depth_inside(face_edge, place_of(grain)) > -0.5 }
  }
}

// How many times an outline goes round a point, by adding up the angles of its edges. This shares
// nothing with `depth_inside`, which counts crossings.
fn laps_round(outline: [Point], x: F64, y: F64) -> F64 {
  var angle = 0.0
  for index, from in outline {
    to = outline[(index + 1) % outline.size]
    (ax, ay, bx, by) = (from.x - x, from.y - y, to.x - x, to.y - y)
    angle += (ax * by - ay * bx).atan2(ax * bx + ay * by)
  }

  angle.abs() / tau
}

// This has its own numbers for the face, so that it would notice a change to those in face.stet.
fn is_within(cut: Cut, x: F64, y: F64) -> Bool {
  (x.abs() / 68.0).powi(3) + (y.abs() / 54.0).powi(3) < 1.0
    and laps_round(cut.outline(), x, y) > 0.5
}

// A grain that's within a hair of an edge may go either way.
test "a cutter takes the grains that are inside both it and the face, and no others" (cut: Cut) {
  shell = Shell([cut])
  for grain in 0..grain_count by 7 {
    place = place_of(grain)
    is_cut = shell.depths[grain] > 0
    hairs = [(0.0, 0.0), (0.02, 0.0), (-0.02, 0.0), (0.0, 0.02), (0.0, -0.02)]
    expect hairs.any(((x, y)) => is_within(cut, place.x + x, place.y + y) == is_cut)
  }
}
