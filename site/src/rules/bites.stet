// What a carving takes out of the grid of grains.
import ./cutters { Cut }
import ./face { depth_in_face, is_beyond_box, is_in_rim }
import ./geometry { Point, bounds, depth_inside }
import ./grid { grain_at, grain_count, half_height, half_width, parts_a_grain }
import ./rings { ringed_grains }

// How far inside a cut each grain is, in parts of a grain. It takes those where that's above 0. The
// depths place its edge between two grains, so that the edge is smooth.
pub type Bite = List<Int>

// The depth of a grain that's nowhere near a cut.
pub const uncut = -2 * parts_a_grain

// Each cut has a bite of its own. What rings take belongs to no one cut, but to several together.
pub data Bites { of_cuts: List<Bite>, of_rings: Bite }
  where of_rings.size == grain_count and every bite in of_cuts { bite.size == grain_count }

pub fn Bites.new(cuts: [Cut]) -> Bites {
  Bites { of_cuts: cuts.map(cut => bite_of(cut)), of_rings: ring_bite(ringed_grains(cuts)) }
}

// Where bites overlap, the deepest counts.
pub fn Bites.deepest(self) -> List<Int> {
  claim result.size == grain_count
  claim every grain in 0..grain_count { is_deepest(result[grain], self, grain) }

  List.filled_by(grain_count, grain => @deepest_at(grain))
}

fn Bites.deepest_at(self, grain: Int) -> Int {
  proved require 0 <= grain < grain_count
  claim is_deepest(result, self, grain)

  var depth = @of_rings[grain]
  for bite in @of_cuts { depth = max(depth, bite[grain]) }
  depth
}

pub fn bite_of(cut: Cut) -> Bite {
  claim result.size == grain_count
  claim spares_rim(result)

  outline = cut.outline()
  (low, high) = bounds(outline)
  (left, right) = grains_round(low.x, high.x, half_width)
  (top, bottom) = grains_round(low.y, high.y, half_height)
  var depths = List.filled(grain_count, uncut)
  for y in top..=bottom {
    for x in left..=right { depths[grain_at(x, y)] = depth_at(outline, x, y) }
  }

  depths
}

fn depth_at(outline: [Point], x: Int, y: Int) -> Int {
  require -half_width <= x <= half_width and -half_height <= y <= half_height
  claim if is_beyond_box(x, y) { result <= 0 }

  point = Point { x: F64(x), y: F64(y) }
  min(in_parts(depth_inside(outline, point)), in_parts(depth_in_face(point)))
}

fn in_parts(depth: F64) -> Int {
  claim if -1000.0 <= depth <= 0.0 { result <= 0 }

  (depth * F64(parts_a_grain)).round().to_int_clamped()
}

// The first and last grains that a cut from `low` to `high` can weaken.
fn grains_round(low: F64, high: F64, limit: Size) -> (Int, Int) {
  ((low - 2.0).to_int_clamped(-limit, limit), (high + 2.0).to_int_clamped(-limit, limit))
}

// Where a ring of cuts slips between two grains, it takes the whole of the inner one.
fn ring_bite(ringed: [Int]) -> Bite {
  require every grain in ringed { 0 <= grain < grain_count }
  claim result.size == grain_count
  claim every grain in 0..grain_count {
    result[grain] == if ringed.has(grain) { parts_a_grain } else { uncut }
  }

  var depths = List.filled(grain_count, uncut)
  for grain in ringed { depths[grain] = parts_a_grain }
  depths
}

// The rest of this file is the proof.

spec fn is_deepest(depth: Int, bites: Bites, grain: Int) -> Bool {
  depth >= bites.of_rings[grain]
    and (every bite in bites.of_cuts { depth >= bite[grain] })
    and (depth == bites.of_rings[grain] or any bite in bites.of_cuts { depth == bite[grain] })
}

spec fn spares_rim(depths: [Int]) -> Bool {
  depths.size == grain_count
    and every grain in 0..grain_count { not is_in_rim(grain) or depths[grain] <= 0 }
}

// More cutting leaves each cut's bite as it was, and can only add to the rings'.
pub spec fn is_kept_in(bites: Bites, more: Bites) -> Bool {
  (every bite in bites.of_cuts { more.of_cuts.has(bite) })
    and every grain in 0..grain_count { bites.of_rings[grain] <= more.of_rings[grain] }
}

pub proof fn cutting_keeps_bites(cuts: [Cut], more: [Cut]) {
  require every cut in cuts { more.has(cut) }
  claim if Bites(cuts) returns before and Bites(more) returns after { is_kept_in(before, after) }

  if Bites(cuts) returns _ and Bites(more) returns _ {
    prove every grain in 0..grain_count {
      ringed_grains(more).has(grain) or not ringed_grains(cuts).has(grain)
    } by {
      rings.cutting_keeps_rings(cuts, more, grain)
    }
  }
}
