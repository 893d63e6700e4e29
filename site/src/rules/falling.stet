// Which shell stays in the pumpkin, and which is cut off and falls out.
import ./face { is_in_rim }
import ./grid { columns, grain_count }

// This grain stands for the rest of the pumpkin. It's round the back, where no cutter reaches.
const back = 0

spec fn is_shell(is_cut: [Bool], grain: Int) -> Bool {
  0 <= grain < is_cut.size and not is_cut[grain]
}

// Whether you can walk from this grain to the back in so many steps, all of them on uncut shell.
// Grains hold each other by their sides, and not by their corners. The end of one row meets the
// start of the next, round the back.
spec fn leads_back(is_cut: [Bool], grain: Int, steps: Int) -> Bool {
  decreases steps

  if not is_shell(is_cut, grain) { return false }
  if steps <= 0 { return grain == back }
  leads_back(is_cut, grain - 1, steps - 1)
    or leads_back(is_cut, grain + 1, steps - 1)
    or leads_back(is_cut, grain - columns, steps - 1)
    or leads_back(is_cut, grain + columns, steps - 1)
}

spec data Walk { steps: Int }

// Whether any walk at all leads from this grain to the back.
pub spec fn is_joined(is_cut: [Bool], grain: Int) -> Bool {
  any walk: Walk { walk.steps >= 0 and leads_back(is_cut, grain, walk.steps) }
}

// Says of each grain whether it stays. The search spreads out from the back.
pub fn held_grains(is_cut: [Bool]) -> List<Bool> {
  claim result.size == is_cut.size
  claim every grain in 0..is_cut.size { result[grain] == is_joined(is_cut, grain) }

  var is_held = List.filled(is_cut.size, false), waiting = List<Int>()
  if is_cut.get(back) == false {
    is_held[back] = true
    waiting.push(back)
  }

  while waiting.pop() is some(grain) {
    // Nothing is held unless it's joined.
    invariant every held in 0..is_cut.size {
      if is_held[held] { is_joined(is_cut, held) }
    }

    // The search has spread from every held grain that isn't still waiting.
    invariant every held in 0..is_cut.size {
      if is_held[held] { waiting.has(held) or has_spread(is_cut, is_held, held) }
    }

    proof neighbor_joins(is_cut, grain, grain - 1)        // Left.
    proof neighbor_joins(is_cut, grain, grain + 1)        // Right.
    proof neighbor_joins(is_cut, grain, grain - columns)  // Above.
    proof neighbor_joins(is_cut, grain, grain + columns)  // Below.
    reach(is_cut, grain - 1, edit is_held, edit waiting)
    reach(is_cut, grain + 1, edit is_held, edit waiting)
    reach(is_cut, grain - columns, edit is_held, edit waiting)
    reach(is_cut, grain + columns, edit is_held, edit waiting)
  }

  // With none left waiting, nothing that's joined has been missed.
  prove every grain in 0..is_cut.size {
    if is_joined(is_cut, grain) { is_held[grain] }
  } by {
    prove every walk: Walk {
      if leads_back(is_cut, grain, walk.steps) { is_held[grain] }
    } by {
      nothing_is_missed(is_cut, is_held, grain, walk.steps)
    }
  }

  is_held
}

fn reach(is_cut: [Bool], grain: Int, edit is_held: List<Bool>, edit waiting: List<Int>) {
  if 0 <= grain < is_cut.size and not is_cut[grain] and not is_held[grain] {
    is_held[grain] = true
    waiting.push(grain)
  }
}

// The rest of this file is the proof.

spec fn is_covered(is_cut: [Bool], is_held: [Bool], grain: Int) -> Bool {
  if is_shell(is_cut, grain) { is_held.get(grain) == true } else { true }
}

spec fn has_spread(is_cut: [Bool], is_held: [Bool], grain: Int) -> Bool {
  is_covered(is_cut, is_held, grain - 1)
    and is_covered(is_cut, is_held, grain + 1)
    and is_covered(is_cut, is_held, grain - columns)
    and is_covered(is_cut, is_held, grain + columns)
}

proof fn walk_joins(is_cut: [Bool], grain: Int, walk: Walk) {
  claim if walk.steps >= 0 and leads_back(is_cut, grain, walk.steps) { is_joined(is_cut, grain) }
}

// Shell that touches joined shell is joined too, by a walk that's one step longer.
pub proof fn neighbor_joins(is_cut: [Bool], grain: Int, next: Int) {
  require is_joined(is_cut, grain)
  require (next - grain).abs() == 1 or (next - grain).abs() == columns
  claim if is_shell(is_cut, next) { is_joined(is_cut, next) }

  prove every walk: Walk {
    if walk.steps >= 0 and leads_back(is_cut, grain, walk.steps) and is_shell(is_cut, next) {
      is_joined(is_cut, next)
    }
  } by {
    walk_joins(is_cut, next, Walk { steps: walk.steps + 1 })
  }
}

// Once the search can spread no further, it has followed every walk.
proof fn nothing_is_missed(is_cut: [Bool], is_held: [Bool], grain: Int, steps: Int) {
  require is_held.size == is_cut.size and is_covered(is_cut, is_held, back)
  require every held in 0..is_cut.size {
    if is_held[held] { has_spread(is_cut, is_held, held) }
  }

  decreases steps
  claim if leads_back(is_cut, grain, steps) { is_held[grain] }

  if steps > 0 {
    nothing_is_missed(is_cut, is_held, grain - 1, steps - 1)
    nothing_is_missed(is_cut, is_held, grain + 1, steps - 1)
    nothing_is_missed(is_cut, is_held, grain - columns, steps - 1)
    nothing_is_missed(is_cut, is_held, grain + columns, steps - 1)
  }
}

// What's joined after more cutting was joined before it.
pub proof fn cutting_never_joins(was_cut: [Bool], is_cut: [Bool], grain: Int) {
  require was_cut.size == is_cut.size
  require every other in 0..is_cut.size { is_cut[other] or not was_cut[other] }
  claim if is_joined(is_cut, grain) { is_joined(was_cut, grain) }

  prove every walk: Walk {
    if walk.steps >= 0 and leads_back(is_cut, grain, walk.steps) { is_joined(was_cut, grain) }
  } by {
    walk_was_there(was_cut, is_cut, grain, walk.steps)
  }
}

proof fn walk_was_there(was_cut: [Bool], is_cut: [Bool], grain: Int, steps: Int) {
  require was_cut.size == is_cut.size
  require every other in 0..is_cut.size { is_cut[other] or not was_cut[other] }
  decreases steps
  claim if leads_back(is_cut, grain, steps) { leads_back(was_cut, grain, steps) }

  if steps > 0 {
    walk_was_there(was_cut, is_cut, grain - 1, steps - 1)
    walk_was_there(was_cut, is_cut, grain + 1, steps - 1)
    walk_was_there(was_cut, is_cut, grain - columns, steps - 1)
    walk_was_there(was_cut, is_cut, grain + columns, steps - 1)
  }
}

// A walk along the rim leads from any part of it to the back.
pub proof fn rim_is_joined(is_cut: [Bool], grain: Int) {
  require is_cut.size == grain_count and 0 <= grain < grain_count and is_in_rim(grain)
  require every other in 0..grain_count {
    if is_in_rim(other) { not is_cut[other] }
  }

  decreases grain
  claim is_joined(is_cut, grain)

  if grain != back {
    nearer = if is_in_rim(grain - 1) { grain - 1 } else { grain - columns }
    rim_is_joined(is_cut, nearer)
    neighbor_joins(is_cut, nearer, grain)
  }
}
