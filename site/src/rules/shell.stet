// The fresh shell, with its cuts made and its loose pieces gone.
import ./cutters { Cut }
import ./face { depth_in_face, is_beyond_box, is_in_rim }
import ./falling { held_grains, is_joined }
import ./geometry { Point, bounds, depth_inside }
import ./grid { grain_at, grain_count, half_height, half_width }
import ./rings { ringed_grains }
import ./slivers { Bite, clings, stays_parted }

part shell_proofs

// Each grain has a depth, which is how far inside a cut it is. That places a cut's edge between two
// grains, so that the edge is smooth. Depths are whole numbers, in these parts of a grain.
pub const parts_a_grain = 64
pub const uncut = -2 * parts_a_grain

pub type Shell {
  pub readonly depths: List<Int>,
  pub readonly is_held: List<Bool>,
  has_sliver: List<Bool>,
}
  claim @depths.size == grain_count and @is_held.size == grain_count
  claim @has_sliver.size == grain_count
  // The shell that's left is exactly the shell that's still joined to the back of the pumpkin.
  claim every grain in 0..grain_count { @is_held[grain] == is_joined(cut_grains(@depths), grain) }
  // However it's carved, the shell round the face stays.
  claim every grain in 0..grain_count { not is_in_rim(grain) or @is_held[grain] }

pub fn Shell.new(cuts: [Cut]) -> Shell {
  // A grain is cut just if one of the cuts takes it, or a ring of them does.
  claim every grain in 0..grain_count {
    (result.depths[grain] > 0)
      == (ringed_grains(cuts).has(grain) or any cut in cuts { depths_of(cut)[grain] > 0 })
  }

  // A sliver is kept just if it clings to the shell that stays.
  claim every grain in 0..grain_count {
    result.has_sliver[grain]
      == (0 < result.depths[grain] < parts_a_grain
        and clings(bites_of(cuts), result.is_held, grain))
  }

  bites = bites_of(cuts)
  depths = deepest(bites)
  prove every grain in 0..grain_count {
    if is_in_rim(grain) { is_joined(cut_grains(depths), grain) }
  } by {
    falling.rim_is_joined(cut_grains(depths), grain)
  }

  is_held = held_grains(cut_grains(depths))
  has_sliver = List.filled_by(
    grain_count,
    grain => 0 < depths[grain] < parts_a_grain and clings(bites, is_held, grain),
  )
  Shell { depths, is_held, has_sliver }
}

fn cut_grains(depths: [Int]) -> List<Bool> { depths.map(depth => depth > 0) }

// Whether no cutter took this grain, and yet it's gone.
pub fn Shell.has_dropped(self, grain: Int) -> Bool { @depths[grain] <= 0 and not @is_held[grain] }

// How much shell is left at a grain, from 0 to 1.
pub fn Shell.solidity(self, grain: Int) -> F64 {
  if @is_held[grain] or @has_sliver[grain] { solidity_at(@depths[grain]) } else { 0.0 }
}

fn solidity_at(depth: Int) -> F64 { (0.5 - F64(depth) / F64(2 * parts_a_grain)).clamp(0.0, 1.0) }

// Where cuts overlap, the deepest counts.
fn deepest(bites: [Bite]) -> List<Int> {
  require every bite in bites { bite.size == grain_count }
  claim result.size == grain_count
  claim every grain in 0..grain_count { is_deepest(result[grain], bites, grain) }

  var depths = List.filled(grain_count, uncut)
  for bite in bites {
    depths = List.filled_by(grain_count, grain => max(depths[grain], bite[grain]))
  }

  depths
}

spec fn is_deepest(depth: Int, bites: [Bite], grain: Int) -> Bool {
  depth >= uncut
    and (every bite in bites { depth >= bite[grain] })
    and (depth == uncut or any bite in bites { depth == bite[grain] })
}

fn bites_of(cuts: [Cut]) -> List<Bite> {
  cuts.map(cut => depths_of(cut)) + [ring_bite(ringed_grains(cuts))]
}

// Where a ring of cuts slips between two grains, it takes the whole of the inner one.
fn ring_bite(ringed: [Int]) -> Bite {
  require every grain in ringed { 0 <= grain < grain_count }
  claim result.size == grain_count
  claim every grain in 0..grain_count {
    result[grain] == if ringed.has(grain) { parts_a_grain } else { uncut }
  }

  var depths = List.filled(grain_count, uncut)
  for grain in ringed { depths[grain] = parts_a_grain }
  depths
}

fn depths_of(cut: Cut) -> Bite {
  claim result.size == grain_count
  claim spares_rim(result)

  outline = cut.outline()
  (low, high) = bounds(outline)
  (left, right) = grains_round(low.x, high.x, half_width)
  (top, bottom) = grains_round(low.y, high.y, half_height)
  var depths = List.filled(grain_count, uncut)
  for y in top..=bottom {
    invariant spares_rim(depths)

    for x in left..=right { depths[grain_at(x, y)] = depth_at(outline, x, y) }
  }

  depths
}

spec fn spares_rim(depths: [Int]) -> Bool {
  depths.size == grain_count
    and every grain in 0..grain_count { not is_in_rim(grain) or depths[grain] <= 0 }
}

fn depth_at(outline: [Point], x: Int, y: Int) -> Int {
  require -half_width <= x <= half_width and -half_height <= y <= half_height
  claim if is_beyond_box(x, y) { result <= 0 }

  point = Point { x: F64(x), y: F64(y) }
  min(in_parts(depth_inside(outline, point)), in_parts(depth_in_face(point)))
}

fn in_parts(depth: F64) -> Int {
  claim if -1000.0 <= depth <= 0.0 { result <= 0 }

  (depth * F64(parts_a_grain)).round().to_int_clamped()
}

// The first and last grains that a cut from `low` to `high` can weaken.
fn grains_round(low: F64, high: F64, limit: Size) -> (Int, Int) {
  ((low - 2.0).to_int_clamped(-limit, limit), (high + 2.0).to_int_clamped(-limit, limit))
}
