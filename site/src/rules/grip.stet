// How a pointer holds a cut, and what dragging it does.
import ./cutters { Cut, degrees_a_notch }
import ./geometry { Point, bounds }

// A cut that's carried remembers how far its middle is from the pointer.
pub type Grip = carrying(Point) | turning

const knob_gap = 10.0

// The knob that turns a cut stands off from the top of its cutter.
pub fn knob_of(cut: Cut) -> Point {
  (top_left, _) = bounds(cut.cutter.outline())
  up = Point { x: 0.0, y: -1.0 }
  cut.place(up.times(-top_left.y)).plus(up.turned(cut.degrees()).times(knob_gap))
}

pub fn Grip.dragged(self, cut: Cut, pointer: Point) -> Cut {
  match self {
    :carrying(offset) => cut.moved_near(pointer.plus(offset))
    :turning => {
      arm = pointer.minus(cut.middle())
      cut.turned_to(
        (arm.x.atan2(-arm.y).to_degrees() / F64(degrees_a_notch)).round().to_int_clamped()
      )
    }
  }
}
