// What is proved of shells, by comparing one carving with another.
part of shell

pub proof fn same_cuts_same_shell(cuts: [Cut], others: [Cut]) {
  require every cut in cuts { others.has(cut) }
  require every cut in others { cuts.has(cut) }
  claim identical(Shell(cuts), Shell(others))

  if Shell(cuts) returns one and Shell(others) returns other {
    prove every grain in 0..grain_count { one.depths[grain] == other.depths[grain] } by {
      more_cuts_bite_deeper(cuts, others, grain)
      more_cuts_bite_deeper(others, cuts, grain)
    }

    prove one.depths == other.depths and one.is_held == other.is_held
    prove every grain in 0..grain_count { one.has_sliver[grain] == other.has_sliver[grain] } by {
      if 0 < one.depths[grain] < parts_a_grain {
        more_cuts_bite_deeper(cuts, others, grain)
        more_cuts_bite_deeper(others, cuts, grain)

        // Each carving has all of the other's cuts, so what clings in either clings in both.
        slivers.cutting_never_clings(Bites(cuts), one.is_held, Bites(others), other.is_held, grain)
        slivers.cutting_never_clings(Bites(others), other.is_held, Bites(cuts), one.is_held, grain)
      }
    }
  }
}

// Another cut never puts back shell that was cut out or had fallen.
pub proof fn more_cuts_less_shell(cuts: [Cut], more: [Cut]) {
  require every cut in cuts { more.has(cut) }
  claim if Shell(cuts) returns before and Shell(more) returns after {
    every grain in 0..grain_count { before.is_held[grain] or not after.is_held[grain] }
  }

  if Shell(cuts) returns before and Shell(more) returns after {
    prove every grain in 0..grain_count { before.depths[grain] <= after.depths[grain] } by {
      more_cuts_bite_deeper(cuts, more, grain)
    }

    prove every grain in 0..grain_count { before.is_held[grain] or not after.is_held[grain] } by {
      falling.cutting_never_joins(cut_grains(before.depths), cut_grains(after.depths), grain)
    }
  }
}

// Nor does it add weight or strength anywhere. Shell that has fallen out has neither, even if it's
// then cut through.
pub proof fn more_cuts_less_solid(cuts: [Cut], more: [Cut], grain: Int) {
  require every cut in cuts { more.has(cut) }
  require 0 <= grain < grain_count
  claim if Shell(cuts) returns before and Shell(more) returns after {
    after.solidity(grain) <= before.solidity(grain)
      and (not before.has_dropped(grain) or after.solidity(grain) == 0.0)
  }

  if Shell(cuts) returns before and Shell(more) returns after {
    more_cuts_less_shell(cuts, more)
    more_cuts_bite_deeper(cuts, more, grain)
    if before.depths[grain] <= parts_a_grain {
      deeper_is_less_solid(before.depths[grain], min(after.depths[grain], parts_a_grain))
    }

    if after.has_sliver[grain] {
      slivers.cutting_never_clings(Bites(cuts), before.is_held, Bites(more), after.is_held, grain)
      slivers.uncut_clings_only_if_held(
        Bites(cuts),
        cut_grains(before.depths),
        before.is_held,
        grain,
      )
    }
  }
}

// There's no weight or strength in thin air, more than two grains from the shell that stays.
pub proof fn air_is_not_solid(cuts: [Cut], grain: Int) {
  require 0 <= grain < grain_count
  claim if Shell(cuts) returns shell and shell.solidity(grain) != 0.0 {
    slivers.is_near_shell(shell.is_held, grain)
  }
}

// The rest of this file is lemmas for those.

proof fn deeper_is_less_solid(depth: Int, deeper: Int) {
  require uncut <= depth <= deeper <= parts_a_grain
  claim 0.0 <= solidity_at(deeper) <= solidity_at(depth)
}

// Another cut leaves each grain as deep as it was, and as cut off from the others.
proof fn more_cuts_bite_deeper(cuts: [Cut], more: [Cut], grain: Int) {
  require every cut in cuts { more.has(cut) }
  require 0 <= grain < grain_count
  claim if Shell(cuts) returns before and Shell(more) returns after {
    before.depths[grain] <= after.depths[grain]
      and (after.depths[grain] >= parts_a_grain or stays_parted(Bites(cuts), Bites(more), grain))
  }

  if Shell(cuts) returns _ and Shell(more) returns _ {
    bites.cutting_keeps_bites(cuts, more)
    bites_deeper(Bites(cuts), Bites(more), grain)
  }
}

proof fn bites_deeper(fewer: Bites, more: Bites, grain: Int) {
  require is_kept_in(fewer, more) and 0 <= grain < grain_count
  claim fewer.deepest()[grain] <= more.deepest()[grain]
  claim more.of_rings[grain] > 0 or stays_parted(fewer, more, grain)
}
