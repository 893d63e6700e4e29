// A cut's edge runs between grains, so a grain that's just inside it keeps a sliver of shell. That
// only counts if it belongs to the shell that stays, and not to a fallen piece or to thin air.
import ./bites { Bites }
import ./face { is_in_box }
import ./falling { is_joined }
import ./grid { columns, grain_count }

// Each way to set off from a grain, with each way to turn from there.
const routes = [
  (-1, -columns), (-1, columns), (1, -columns), (1, columns),
  (-columns, -1), (-columns, 1), (columns, -1), (columns, 1),
]

// Whether there's shell that stays up to two grains across and two down, with a way to it round one
// corner. Any further, and a cut that's three grains clear of the shell could take a sliver away.
// Any nearer, and the slivers in sharp corners would be lost.
pub fn clings(bites: Bites, is_held: [Bool], grain: Int) -> Bool {
  proved require is_in_box(grain) and is_held.size == grain_count
  claim result == any route in routes { meets_shell(bites, is_held, grain, route.0, route.1) }
  claim if result { is_near_shell(is_held, grain) }

  routes.any(((first, second)) => meets_shell(bites, is_held, grain, first, second))
}

// Goes one or two steps by `first`, and then up to two by `second`.
fn meets_shell(bites: Bites, is_held: [Bool], grain: Int, first: Int, second: Int) -> Bool {
  proved require is_in_box(grain) and is_held.size == grain_count
  proved require is_step(first) and is_step(second)

  for corner in [grain + first, grain + 2 * first] {
    if is_parted(bites, grain, corner) { return false }
    if is_held[corner] or is_held[corner + second] { return true }
    if is_held[corner + 2 * second] and not is_parted(bites, grain, corner + second) { return true }
  }

  false
}

// A way can't cross a bite that spared the grain. That bite might have dropped it, and cutting a
// fallen piece would then bring some of it back.
fn is_parted(bites: Bites, grain: Int, other: Int) -> Bool {
  proved require 0 <= grain < grain_count and 0 <= other < grain_count

  bites.of_cuts.any(bite => bite[other] > 0 and bite[grain] <= 0)
    or (bites.of_rings[other] > 0 and bites.of_rings[grain] <= 0)
}

// The rest of this file is the proof.

spec fn is_step(step: Int) -> Bool { step.abs() == 1 or step.abs() == columns }

pub spec fn is_near_shell(is_held: [Bool], grain: Int) -> Bool {
  any across in -2..=2 {
    any down in -2..=2 { is_held.get(grain + across + down * columns) == true }
  }
}

pub spec fn stays_parted(bites: Bites, more: Bites, grain: Int) -> Bool {
  every other in 0..grain_count {
    if is_parted(bites, grain, other) { is_parted(more, grain, other) }
  }
}

// What clings after more cutting clung before it.
pub proof fn cutting_never_clings(
  bites: Bites,
  was_held: [Bool],
  more: Bites,
  is_held: [Bool],
  grain: Int,
) {
  require is_in_box(grain) and was_held.size == grain_count and is_held.size == grain_count
  require stays_parted(bites, more, grain)
  require every other in 0..grain_count { was_held[other] or not is_held[other] }
  claim if clings(more, is_held, grain) { clings(bites, was_held, grain) }
}

// No part of a fallen piece clings, since the way from it would be all uncut shell.
pub proof fn uncut_clings_only_if_held(bites: Bites, is_cut: [Bool], is_held: [Bool], grain: Int) {
  require is_in_box(grain) and is_held.size == grain_count and is_cut.size == grain_count
  require every other in 0..grain_count {
    is_cut[other] == (bites.of_rings[other] > 0 or any bite in bites.of_cuts { bite[other] > 0 })
  }

  require every other in 0..grain_count { is_held[other] == is_joined(is_cut, other) }
  claim if not is_cut[grain] and clings(bites, is_held, grain) { is_held[grain] }

  prove every route in routes {
    if not is_cut[grain] and meets_shell(bites, is_held, grain, route.0, route.1) { is_held[grain] }
  } by {
    // The way has a first leg, and then a second from either corner.
    (first, second) = route
    joins_back(is_cut, grain, first)
    joins_back(is_cut, grain + first, second)
    joins_back(is_cut, grain + 2 * first, second)
  }
}

// Uncut shell is joined if a straight way of one or two steps leads from it to joined shell.
proof fn joins_back(is_cut: [Bool], from: Int, step: Int) {
  require is_step(step) and 0 <= from < is_cut.size and 0 <= from + step < is_cut.size
  claim if not is_cut[from] and is_joined(is_cut, from + step) { is_joined(is_cut, from) }
  claim if not is_cut[from + step] and is_joined(is_cut, from + 2 * step) {
    is_joined(is_cut, from + step)
  }

  // Each grain joins the one before it, from the far end back.
  if is_joined(is_cut, from + 2 * step) {
    falling.neighbor_joins(is_cut, from + 2 * step, from + step)
  }

  if is_joined(is_cut, from + step) { falling.neighbor_joins(is_cut, from + step, from) }
}
