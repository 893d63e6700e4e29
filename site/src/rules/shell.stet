// The fresh shell, with its cuts made and its loose pieces gone.
import ./bites { Bites, bite_of, is_kept_in, uncut }
import ./cutters { Cut }
import ./face { is_in_rim }
import ./falling { held_grains, is_joined }
import ./grid { grain_count, parts_a_grain }
import ./rings { ringed_grains }
import ./slivers { clings, stays_parted }

part shell_proofs

pub type Shell {
  // The deepest bite at each grain.
  pub readonly depths: List<Int>,
  pub readonly is_held: List<Bool>,
  has_sliver: List<Bool>,
}
  claim @depths.size == grain_count and @is_held.size == grain_count
  claim @has_sliver.size == grain_count
  // The shell that's left is exactly the shell that's still joined to the back of the pumpkin.
  claim every grain in 0..grain_count { @is_held[grain] == is_joined(cut_grains(@depths), grain) }
  // However it's carved, the shell round the face stays.
  claim every grain in 0..grain_count { not is_in_rim(grain) or @is_held[grain] }

pub fn Shell.new(cuts: [Cut]) -> Shell {
  // A grain is cut just if one of the cuts takes it, or a ring of them does.
  claim every grain in 0..grain_count {
    (result.depths[grain] > 0)
      == (ringed_grains(cuts).has(grain) or any cut in cuts { bite_of(cut)[grain] > 0 })
  }

  // A sliver is kept just if it clings to the shell that stays.
  claim every grain in 0..grain_count {
    result.has_sliver[grain]
      == (0 < result.depths[grain] < parts_a_grain and clings(Bites(cuts), result.is_held, grain))
  }

  bites = Bites(cuts)
  depths = bites.deepest()
  prove every grain in 0..grain_count {
    if is_in_rim(grain) { is_joined(cut_grains(depths), grain) }
  } by {
    falling.rim_is_joined(cut_grains(depths), grain)
  }

  is_held = held_grains(cut_grains(depths))
  has_sliver = List.filled_by(
    grain_count,
    grain => 0 < depths[grain] < parts_a_grain and clings(bites, is_held, grain),
  )
  Shell { depths, is_held, has_sliver }
}

fn cut_grains(depths: [Int]) -> List<Bool> { depths.map(depth => depth > 0) }

// Whether no cutter took this grain, and yet it's gone.
pub fn Shell.has_dropped(self, grain: Int) -> Bool { @depths[grain] <= 0 and not @is_held[grain] }

// How much shell is left at a grain, from 0 to 1.
pub fn Shell.solidity(self, grain: Int) -> F64 {
  if @is_held[grain] or @has_sliver[grain] { solidity_at(@depths[grain]) } else { 0.0 }
}

fn solidity_at(depth: Int) -> F64 { (0.5 - F64(depth) / F64(2 * parts_a_grain)).clamp(0.0, 1.0) }
