// The marks that are drawn over the pumpkin to help the carver.
import browser
import math { pi }
import ../rules/cutters { Cut }
import ../rules/face { face_edge }
import ../rules/geometry { Outline, Point }
import ../rules/grip { knob_of }
import ./drawing { Pen, dashed, dot, fill, line, stroke, trace }

const steel = "#f3f6fb"
const shadow = "rgb(30 10 0 / 0.7)"

// The cutter that's about to be pressed in.
pub fn paint_ghost(pen: Pen, cut: Cut) {
  fill(pen, [cut.outline()], "rgb(255 255 255 / 0.16)")
  stroke(pen, "rgb(255 255 255 / 0.75)", 0.6)
}

// The cutter that's sitting in a cut, with the knob that turns it.
pub fn paint_cutter(pen: Pen, cut: Cut) {
  trace(pen, [cut.outline()])
  stroke(pen, shadow, 1.5)
  stroke(pen, steel, 0.7)

  knob = knob_of(cut)
  line(pen, [cut.middle(), knob], shadow, 0.9)
  line(pen, [cut.middle(), knob], steel, 0.35)
  dot(pen, cut.middle(), 0.9, shadow)
  dot(pen, knob, 3.8, shadow)
  dot(pen, knob, 3.3, steel)
  pen.begin_path()
  pen.arc(knob.x, knob.y, 1.6, 0, 1.5 * pi)
  stroke(pen, shadow, 0.6)
  dot(pen, knob.plus(Point { x: 0.2, y: -1.6 }), 0.75, shadow)
}

pub fn paint_face_edge(pen: Pen) { dashed(pen, [face_edge], "rgb(255 255 255 / 0.35)", 0.4) }

// The portrait is chalked on the pumpkin on the day that it's wanted.
pub fn paint_portrait(pen: Pen, face: [Outline]) {
  trace(pen, face)
  stroke(pen, "rgb(20 50 110 / 0.55)", 0.8)
  dashed(pen, face, "#c4e4ff", 0.5)
}

pub fn paint_hint(pen: Pen, cut: Cut) {
  fill(pen, [cut.outline()], "rgb(140 255 170 / 0.25)")
  stroke(pen, shadow, 1.1)
  dashed(pen, [cut.outline()], "#a6ffbe", 0.6)
}
