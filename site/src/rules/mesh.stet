// The spring mesh that ages a pumpkin. A knot sits on every fifth grain, is tied by a spring to
// each of its four neighbors, and can only move up or down. A spring is as strong as the shell
// round it, and the whole mesh balances on a narrow post, so the shell slumps over wide cuts and at
// the cheeks.
import ./geometry { Outline, Point, mix }
import ./grid { columns, grain_at, half_height, half_width, rows }
import ./shell { Shell }

pub const last_day = 10

// Day 0 is the night of the carving.
pub type Day = Int where 0 <= it <= last_day

pub fn day_name(day: Day) -> Text {
  if day == 0 { "First night" } else { "Day {day}" }
}

const spacing = 5
const knots_across = columns / spacing + 1
const knots_down = rows / spacing + 1
const knot_count = knots_across * knots_down

// A day is a fixed number of steps, so no clock or frame rate can change a face.
const steps_a_day = 50
const damping = 0.96

// Shell resists being crushed far better than it resists sliding past its neighbor.
const upright_stiffness = 0.5
const level_stiffness = 0.024

// Across an opening, a spring keeps this share of its strength, for the shell behind the face.
const upright_share_in_opening = 0.028
const level_share_in_opening = 0.1

// An opening's lips bear on each other once its springs have shortened by this many grains.
const closing = 2.75

// The shell softens, which is the same to the mesh as growing heavier by this much each day.
const weight_a_day = 0.00032

// The cheeks curve away from the viewer, so there's more shell behind each of their knots.
const cheek_weight = 1.6
const stem_weight = 40.0
const post_stiffness = 0.8

// The stem presses on the mesh, and the post holds it up, out to this far from the middle.
const bearing_half_width = 30.0

// The pumpkin grows wider by this share each day, as it sinks.
const spread_a_day = 0.005

// How far the shell has moved since it was carved.
pub type Sag { drops: List<F64>, spread: F64 }
  claim @drops.size == knot_count

pub fn Sag.fresh() -> Sag { Sag { drops: List.filled(knot_count, 0.0), spread: 1.0 } }

// Where a point of the fresh shell has got to.
pub fn Sag.moved(self, point: Point) -> Point {
  (column, across) = between_knots(point.x + F64(half_width), knots_across)
  (row, down) = between_knots(point.y + F64(half_height), knots_down)
  above = row * knots_across + column
  below = above + knots_across
  drop = mix(
    mix(@drops[above], @drops[above + 1], across),
    mix(@drops[below], @drops[below + 1], across),
    down,
  )
  Point { x: point.x * @spread, y: point.y + drop }
}

pub fn Sag.moved_outline(self, outline: [Point]) -> Outline { outline.map(point => @moved(point)) }

// The knot before this distance, and the share of the way from there to the next.
fn between_knots(grains: F64, count: Int) -> (Int, F64) {
  require count >= 2

  position = grains / F64(spacing)
  knot = position.floor().to_int_clamped(0, count - 2)
  (knot, position - F64(knot))
}

// Part of the way to another day's sag, for drawing the hours between them.
pub fn Sag.toward(self, other: Sag, share: F64) -> Sag {
  Sag {
    drops: List.filled_by(knot_count, knot => mix(@drops[knot], other.drops[knot], share)),
    spread: mix(@spread, other.spread, share),
  }
}

// The sag on each day, from 0 to the last.
pub fn age(shell: Shell) -> List<Sag> {
  claim result.size == last_day + 1

  var mesh = Mesh(shell), sags: List<Sag> = [Sag.fresh()]
  for day in 1..last_day + 1 {
    for _ in 0..steps_a_day { mesh.step(weight_a_day * F64(day)) }
    sags.push(Sag { drops: mesh.drops, spread: 1.0 + spread_a_day * F64(day) })
  }

  sags
}

// Each list has an entry for each knot, row by row. A spring is listed at its upper or left end.
type Mesh {
  masses: List<F64>,
  upright_springs: List<F64>,
  level_springs: List<F64>,
  drops: List<F64> = List.filled(knot_count, 0.0),
  speeds: List<F64> = List.filled(knot_count, 0.0),
}

fn Mesh.new(shell: Shell) -> Mesh {
  Mesh {
    masses: List.filled_by(knot_count, knot => mass_of(shell, knot)),
    upright_springs: List.filled_by(knot_count, knot => upright_spring(shell, knot)),
    level_springs: List.filled_by(knot_count, knot => level_spring(shell, knot)),
  }
}

fn Mesh.step(edit self, weight: F64) {
  for upper in 0..knot_count - knots_across {
    lower = upper + knots_across
    stiffness = @upright_springs[upper]
    stretch = @drops[lower] - @drops[upper]
    var pull = stiffness * stretch
    if stretch < -closing {
      pull += (upright_stiffness - stiffness) * (stretch + closing)
    }

    @speeds[upper] += pull
    @speeds[lower] -= pull
  }

  for left in 0..knot_count - 1 {
    pull = @level_springs[left] * (@drops[left + 1] - @drops[left])
    @speeds[left] += pull
    @speeds[left + 1] -= pull
  }

  for knot in knot_count - knots_across..knot_count {
    @speeds[knot] -= post_stiffness * bearing(knot) * bearing(knot) * @drops[knot]
  }

  for knot in 0..knot_count {
    @speeds[knot] = (@speeds[knot] + weight * @masses[knot]) * damping
    @drops[knot] += @speeds[knot]
  }
}

fn x_of(knot: Int) -> Int { knot % knots_across * spacing - half_width }
fn y_of(knot: Int) -> Int { knot / knots_across * spacing - half_height }

// This is 1 in line with the stem and the post, and fades to 0 at their edges.
fn bearing(knot: Int) -> F64 { max(1.0 - F64(x_of(knot).abs()) / bearing_half_width, 0.0) }

fn mass_of(shell: Shell, knot: Int) -> F64 {
  (x, y) = (x_of(knot), y_of(knot))
  outward = F64(x) / F64(half_width)
  stem = if knot < knots_across { stem_weight * bearing(knot) } else { 0.0 }
  solidity(shell, x - 2, x + 2, y - 2, y + 2) * (1.0 + cheek_weight * outward * outward) + stem
}

fn upright_spring(shell: Shell, knot: Int) -> F64 {
  (x, y) = (x_of(knot), y_of(knot))
  strength = solidity(shell, x - 2, x + 2, y, y + spacing).powi(4)
  upright_stiffness * mix(upright_share_in_opening, 1.0, strength)
}

fn level_spring(shell: Shell, knot: Int) -> F64 {
  (x, y) = (x_of(knot), y_of(knot))
  if x == half_width { return 0.0 }
  strength = solidity(shell, x, x + spacing, y - 2, y + 2).powi(4)
  level_stiffness * mix(level_share_in_opening, 1.0, strength)
}

// The share of a patch that's still shell. Past the grid's edge, the shell carries on as it was.
fn solidity(shell: Shell, left: Int, right: Int, top: Int, bottom: Int) -> F64 {
  var total = 0.0
  for y in top..=bottom {
    for x in left..=right {
      grain = grain_at(x.clamp(-half_width, half_width), y.clamp(-half_height, half_height))
      total += shell.solidity(grain)
    }
  }

  total / F64((right - left + 1) * (bottom - top + 1))
}
