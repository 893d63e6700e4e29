// The cutters, and a cut that's made with one.
import json { Json }
import ./geometry { Outline, Point, oval }

pub table Cutter | label: Str {
  triangle       | "Triangle"
  circle         | "Circle"
  wedge          | "Wedge"
  leaf           | "Leaf"
  moon           | "Moon"
  slot           | "Slot"
  smile          | "Smile"
  grin           | "Grin"
  fangs          | "Fangs"
}

Cutter is Json

// These keep a cut's middle on the pumpkin's face.
pub const reach_across = 54
pub const reach_down = 40

// A turn is counted in notches, clockwise from upright.
pub const degrees_a_notch = 5
pub const half_turn = 36

pub const largest_size = 9

pub type Across = Int where -reach_across <= it <= reach_across
pub type Down = Int where -reach_down <= it <= reach_down
pub type Turn = Int where -half_turn <= it <= half_turn
pub type CutSize = Int where 1 <= it <= largest_size

// A cut is all whole numbers, so it can be saved, shared and made again exactly.
pub data Cut { cutter: Cutter, x: Across = 0, y: Down = 0, turn: Turn = 0, size: CutSize = 5 }
Cut is Json

// The cutter's edge, upright and at the middle size. Each is the same on its left and right, and
// has the origin inside it.
pub fn Cutter.outline(self) -> Outline {
  match self {
    :triangle => symmetric([(0, -15), (14, 9), (0, 9)])
    :circle => oval(11.0, 11.0, 2.0, 28)
    :wedge => oval(15.0, 17.0, 2.0, 28)[..15].map(point => point.minus(Point { x: 0.0, y: 7.0 }))
    :leaf => lips(half_width: 17.0, corners: 0.0, upper: -9.0, lower: 9.0)
    :moon => lips(half_width: 19.0, corners: -11.0, upper: -4.0, lower: 7.0)
    :slot => symmetric([(0, -4), (22, -4), (22, 4), (0, 4)])
    :smile => lips(half_width: 40.0, corners: -14.0, upper: -8.0, lower: 12.0)
    :grin => lips(half_width: 46.0, corners: -10.0, upper: -8.0, lower: 10.0)
    :fangs => symmetric([
      (0, -7), (8, -7), (14, 2), (21, -8), (44, -13), (33, 5), (26, 2), (18, 12), (7, 12), (0, 5),
    ])
  }
}

// Completes an outline from its right half, which begins and ends on the middle line.
fn symmetric(right: [(Int, Int)]) -> Outline {
  left = right[1..right.size - 1].reversed().map(((x, y)) => (-x, y))
  (right + left).map(((x, y)) => Point { x: F64(x), y: F64(y) })
}

// Two curves that meet at the corners. `upper` and `lower` are their heights in the middle.
fn lips(half_width: F64 = 0.0, corners: F64 = 0.0, upper: F64 = 0.0, lower: F64 = 0.0) -> Outline {
  var outline = Outline()
  for (direction, middle) in [(1.0, upper), (-1.0, lower)] {
    for step in -8..8 {
      along = direction * F64(step) / 8.0
      outline.push(Point { x: half_width * along, y: middle + (corners - middle) * along * along })
    }
  }

  outline
}

pub fn Cut.middle(self) -> Point { Point { x: F64(@x), y: F64(@y) } }
pub fn Cut.degrees(self) -> Int { @turn * degrees_a_notch }

// Where a point of the cutter lands on the fresh pumpkin.
pub fn Cut.place(self, point: Point) -> Point {
  point.times(0.5 + 0.1 * F64(@size)).turned(@degrees()).plus(@middle())
}

pub fn Cut.outline(self) -> Outline { @cutter.outline().map(point => @place(point)) }

// Moves the cut as near to this place as it can go.
pub fn Cut.moved_to(self, x: Int, y: Int) -> Cut {
  // A cut can go to every place that a dare's link can name, and stays the same shape. These are
  // the link's own numbers, so that a shorter reach is refused.
  claim if -54 <= x <= 54 { result.x == x }
  claim if -40 <= y <= 40 { result.y == y }
  claim result.cutter == @cutter and result.turn == @turn and result.size == @size

  Cut { ..self, x: x.clamp(-reach_across, reach_across), y: y.clamp(-reach_down, reach_down) }
}

pub fn Cut.moved_near(self, point: Point) -> Cut {
  @moved_to(point.x.round().to_int_clamped(), point.y.round().to_int_clamped())
}

// Any number of notches will do, since a cutter goes round and round.
pub fn Cut.turned_to(self, notches: Int) -> Cut {
  claim (result.turn - notches) % (2 * half_turn) == 0

  turn = notches.floor_mod(2 * half_turn)
  Cut { ..self, turn: if turn > half_turn { turn - 2 * half_turn } else { turn } }
}

pub fn Cut.sized(self, size: Int) -> Cut { Cut { ..self, size: size.clamp(1, largest_size) } }

// The same cut on the other side of the face.
pub fn Cut.mirrored(self) -> Cut { Cut { ..self, x: -@x }.turned_to(-@turn) }

// Some cutters leave the same hole at several turns.
pub fn Cut.is_same_hole(self, other: Cut) -> Bool {
  notches = match @cutter {
    :circle => 1
    :leaf | :slot => half_turn
    else => 2 * half_turn
  }

  Cut { ..self, turn: other.turn } == other and (@turn - other.turn) % notches == 0
}
