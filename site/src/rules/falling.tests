// What falls is checked here against the cutters' own outlines, and not against the grains.
import ./cutters { Cut, Cutter }
import ./geometry { depth_inside }
import ./grid { grain_at }
import ./shell { Shell }

type Lean = Int where -8 <= it <= 8
type JawSize = Int where 1 <= it <= 4
type JawHeight = Int where -16 <= it <= -10
data Jaw { cutter: Cutter, y: JawHeight, lean: Lean, is_upside_down: Bool, size: JawSize }

// A post that stands on the floor, with a jaw at its top.
fn Jaw.on_post(self, x: Int) -> List<Cut> {
  turn = @lean + if @is_upside_down { 36 } else { 0 }
  [
    Cut { cutter: :slot, x, y: 12, turn: 18, size: 9 },
    Cut { cutter: @cutter, x, y: @y, size: @size }.turned_to(turn),
  ]
}

const floor: List<Cut> = [-25, 25].map(x => Cut { cutter: :slot, x, y: 40, size: 9 })

// How far these cuts' edges get into the others, tried at so many places along each. If they miss,
// it's the gap between them, and negative.
fn reach_into(cuts: [Cut], others: [Cut], places: Int) -> F64 {
  var deepest = -F64.infinity()
  outlines = others.map(other => other.outline())
  for outline in cuts.map(cut => cut.outline()) {
    for index, from in outline {
      edge = outline[(index + 1) % outline.size].minus(from)
      for place in 0..places {
        point = from.plus(edge.times(F64(place) / F64(places)))
        for other in outlines { deepest = max(deepest, depth_inside(other, point)) }
      }
    }
  }

  deepest
}

fn overlap_of(one: [Cut], other: [Cut], places: Int) -> F64 {
  max(reach_into(one, other, places), reach_into(other, one, places))
}

// Two posts close in, a grain at a time, on the shell that's between them.
fn close_jaws(left: Jaw, right: Jaw) {
  var last_open: List<Cut>? = none
  for apart in reverse 14..=90 {
    (one, other) = (left.on_post(-(apart / 2)), right.on_post(apart - apart / 2))
    cuts = floor + one + other
    if overlap_of(one, other, 1) <= -1.5 {
      last_open = cuts
    } else if overlap_of(one, other, 16) > 0.001 {
      expect not Shell(cuts).is_held[grain_at(0, 32)]
      break
    }
  }

  expect Shell(last_open else panic("the jaws began shut")).is_held[grain_at(0, 32)]
}

test "a strip a grain and a half wide holds a piece, which falls once any two cuts overlap there" (
  left: Jaw,
  right: Jaw,
) {
  close_jaws(left, right)
}

test "so it is for the thinnest tips, at every lean" {
  set_time_limit(120s)
  cutter = each(Cutter.moon, Cutter.smile, Cutter.grin)
  for lean in -8..=8 {
    jaw = Jaw { cutter, y: -12, lean, is_upside_down: false, size: 2 }
    close_jaws(jaw, Jaw { ..jaw, lean: -lean })
  }
}
