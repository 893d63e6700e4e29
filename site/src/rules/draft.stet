// A change to the cuts that isn't finished, and the pointers that are keeping it open.
import ./bench { Bench }
import ./cutters { Turn }
import ./grip { Grip }

// One finger can hold a cut while another holds a slider. They then share the draft, so it's kept
// or taken back as a whole.
pub data Draft {
  // The bench as the last step left it.
  before: Bench,
  on_cut: CutHold? = none,
  on_slider: SliderHold? = none,
}

// Only the pointer that began a drag can go on with it.
pub data CutHold { pointer_id: Int, grip: Grip }

// Only a finger or a pen has a hold on a slider, since a mouse never comes to scroll.
pub type SliderHold =
  // It may yet be a tap, a drag or a scroll, so what it asks for has to wait.
  | undecided(x: F64, y: F64, asked: Setting?)
  | dragging
  // It became a scroll or was interrupted, and the finger may still be down.
  | lost

pub type Setting = turn(Turn) | size(Int)
