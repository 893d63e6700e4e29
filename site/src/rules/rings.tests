// Thin tips that cross: first that a ring of cuts drops its piece, and then that nothing else
// changes. state/debris.tests watches such pieces fall on the page.
import ../testing/carvings { four_moons }
import ./blind_contest { blind_rounds }
import ./contest { rounds }
import ./cutters { CutSize, Cutter, Down, Turn }
import ./grid { grain_at }
import ./pumpkin { Pumpkin }
import ./shell { Shell, by_grains_alone }
import ./tracing { openings }

// One cut at (0, 10), and the same upside down above it, so that their tips point at each other.
fn facing(cutter: Cutter, size: CutSize, upper: Down) -> List<Cut> {
  [Cut { cutter, y: 10, size }, Cut { cutter, y: upper, turn: 36, size }]
}

test "the shell between two cuts falls out if their tips cross at both ends" {
  cuts = each(facing(:smile, 3, -12), facing(:moon, 2, -4), facing(:smile, 8, -26))
  [opening] = Pumpkin(cuts).openings else panic("there should be one opening")
  for y in cuts[1].y..=10 {
    expect depth_inside(opening, Point { x: 0.0, y: F64(y) }) > 0.0
  }
}

test "four moons drop the middle if their tips cross at every corner, and not if they miss" {
  (crossed, apart) = (Pumpkin(four_moons(23)), Pumpkin(four_moons(26)))
  expect crossed.shell.has_dropped(grain_at(0, 0)) and crossed.openings.size == 1
  expect apart.shell.is_held[grain_at(0, 0)] and apart.openings.size == 4
}

test "the shell between two cuts stays if their tips miss, or meet exactly, on a grain or off it" {
  unequal: List<Cut> = [
    Cut { cutter: :smile, y: 10, size: 3 },
    Cut { cutter: :smile, x: 16, y: -18, turn: 36, size: 7 },
  ]
  cuts = each(facing(:smile, 3, -15), facing(:smile, 5, -18), unequal)
  expect Shell(cuts).is_held[grain_at(0, -3)] and Pumpkin(cuts).openings.size == 2
}

// The jaws check what falls against the cutters' own outlines, and not against the grains.
type Lean = Int where -8 <= it <= 8
type JawSize = Int where 1 <= it <= 4
type JawHeight = Int where -16 <= it <= -10
data Jaw { cutter: Cutter, y: JawHeight, lean: Lean, is_upside_down: Bool, size: JawSize }

// A post that stands on the floor, with a jaw at its top.
fn Jaw.on_post(self, x: Int) -> List<Cut> {
  turn = @lean + if @is_upside_down { 36 } else { 0 }
  [
    Cut { cutter: :slot, x, y: 12, turn: 18, size: 9 },
    Cut { cutter: @cutter, x, y: @y, size: @size }.turned_to(turn),
  ]
}

const floor: List<Cut> = [-25, 25].map(x => Cut { cutter: :slot, x, y: 40, size: 9 })

// How far these cuts' edges get into the others, tried at so many places along each. If they miss,
// it's the gap between them, and negative.
fn reach_into(cuts: [Cut], others: [Cut], places: Int) -> F64 {
  var deepest = -F64.infinity()
  outlines = others.map(other => other.outline())
  for outline in cuts.map(cut => cut.outline()) {
    for index, from in outline {
      edge = outline[(index + 1) % outline.size].minus(from)
      for place in 0..places {
        point = from.plus(edge.times(F64(place) / F64(places)))
        for other in outlines { deepest = max(deepest, depth_inside(other, point)) }
      }
    }
  }

  deepest
}

fn overlap_of(one: [Cut], other: [Cut], places: Int) -> F64 {
  max(reach_into(one, other, places), reach_into(other, one, places))
}

// Two posts close in, a grain at a time, on the shell that's between them.
fn close_jaws(left: Jaw, right: Jaw) {
  var last_open: List<Cut>? = none
  for apart in reverse 14..=90 {
    (one, other) = (left.on_post(-(apart / 2)), right.on_post(apart - apart / 2))
    cuts = floor + one + other
    if overlap_of(one, other, 1) <= -1.5 {
      last_open = cuts
    } else if overlap_of(one, other, 16) > 0.001 {
      expect not Shell(cuts).is_held[grain_at(0, 32)]
      break
    }
  }

  expect Shell(last_open else panic("the jaws began shut")).is_held[grain_at(0, 32)]
}

test "a strip a grain and a half wide holds a piece, which falls once any two cuts overlap there" (
  left: Jaw,
  right: Jaw,
) {
  close_jaws(left, right)
}

test "the thinnest tips hold a piece at a grain and a half, and drop it on overlap, at any lean" {
  set_time_limit(120s)
  cutter = each(Cutter.moon, Cutter.smile, Cutter.grin)
  for lean in -8..=8 {
    jaw = Jaw { cutter, y: -12, lean, is_upside_down: false, size: 2 }
    close_jaws(jaw, Jaw { ..jaw, lean: -lean })
  }
}

// Which tips count decides which pieces fall, and so what some dares' portraits are.
expect sure_depth == 0.01

// A face is worked out from these two, so it's then the same on every day.
fn expect_same_face(shell: Shell, other: Shell) {
  expect openings(shell) == openings(other)
  for grain in 0..grain_count { expect shell.solidity(grain) == other.solidity(grain) }
}

test "every round's portrait is exactly what the grains alone give" {
  set_time_limit(120s)
  for round in rounds + blind_rounds {
    for cuts in Set.of([round.champion, round.champion + round.decoys]) {
      expect_same_face(Shell(cuts), by_grains_alone(cuts))
    }
  }
}

type Offset = Int where -2 <= it <= 2

test "tips that cross or come close give the face that the grains alone do, unless a piece falls" (
  sizes: [CutSize; 2],
  turns: [Turn; 2],
  across: Offset,
  down: Offset,
) {
  for cutter in [Cutter.moon, :smile] {
    [one, other] =
      [0, 1].map(it => Cut { cutter, turn: turns[it], size: sizes[it] }) else panic("two cuts")
    place = Point { x: F64(across), y: F64(down) }
    cuts = [
      one.moved_near(one.outline()[0].times(-1.0)),
      other.moved_near(place.minus(other.outline()[0])),
    ]
    (shell, plain) = (Shell(cuts), by_grains_alone(cuts))
    if shell.is_held == plain.is_held { expect_same_face(shell, plain) }
  }
}

test "tips that cross at one end drop nothing" {
  cuts = [Cut { cutter: :smile, y: 10, size: 3 }, Cut { cutter: :smile, y: -14, turn: 35, size: 3 }]
  expect not joints_among(blades_of(cuts)).is_empty()
  expect_same_face(Shell(cuts), by_grains_alone(cuts))
}

test "cuts make no ring by way of a part that's beyond the face's edge" {
  // The edge passes through a notch in the fangs, and the shell in that notch is held from outside.
  cuts = [
    Cut { cutter: :fangs, x: 53, y: 40, turn: -8, size: 3 },
    Cut { cutter: :smile, x: 33, y: 40, turn: 26, size: 6 },
  ]
  expect Shell(cuts).is_held[grain_at(61, 25)]
}
