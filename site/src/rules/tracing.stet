// Traces smooth outlines round regions of grains.
import ./face { is_in_rim }
import ./geometry { Outline, Point }
import ./grid { columns, grain_count, place_of }
import ./shell { Shell }

pub fn openings(shell: Shell) -> List<Outline> {
  trace(shell.is_held.map(is_held => not is_held), shell.depths)
}

// The steps to the grains above, right, below and left, which is clockwise.
const steps = [-columns, 1, columns, -1]
const up = 0

// No region touches the grid's edge, so a walk round one never steps off the grid.
pub spec fn is_clear_of_rim(is_inside: [Bool]) -> Bool {
  is_inside.size == grain_count
    and every grain in 0..grain_count { not (is_inside[grain] and is_in_rim(grain)) }
}

// Every outline has a top, so that's where each is picked up.
pub fn trace(is_inside: [Bool], depths: [Int]) -> List<Outline> {
  proved require is_clear_of_rim(is_inside) and depths.size == grain_count
  claim every outline in result { not outline.is_empty() }

  var outlines = List<Outline>(), is_traced = List.filled(grain_count, false)
  for grain in columns..grain_count {
    if is_inside[grain] and not is_inside[grain - columns] and not is_traced[grain] {
      outlines.push(follow(grain, is_inside, depths, edit is_traced))
    }
  }

  outlines
}

// Walks clockwise round a region from the top of a grain, and marks the tops that it passes. It
// slips between grains that touch at a corner, since shell doesn't hold there.
fn follow(start: Int, is_inside: [Bool], depths: [Int], edit is_traced: List<Bool>) -> Outline {
  proved require is_clear_of_rim(is_inside) and depths.size == grain_count
  proved require 0 <= start < grain_count and is_inside[start]

  var outline = Outline(), grain = start, side = up
  loop {
    invariant 0 <= grain < grain_count and is_inside[grain] and 0 <= side < 4

    outside = grain + steps[side]
    outline.push(edge_between(grain, outside, depths))
    if side == up { is_traced[grain] = true }

    ahead = steps[(side + 1) % 4]
    if is_inside[outside + ahead] {
      (grain, side) = (outside + ahead, (side + 3) % 4)
    } else if is_inside[grain + ahead] {
      grain += ahead
    } else {
      side = (side + 1) % 4
    }

    if grain == start and side == up { return outline }
  }
}

// The edge keeps a little way from both grains, so that a thread of shell can be seen.
fn edge_between(inside: Int, outside: Int, depths: [Int]) -> Point {
  share = F64(depths[inside]) / (F64(depths[inside]) - F64(depths[outside]))
  place_of(inside).plus(place_of(outside).minus(place_of(inside)).times(share.clamp(0.1, 0.9)))
}
