// The part of the shell that can be carved. The face is an oval, its box is the smallest rectangle
// round it, and the rim is all the shell outside that box.
import ./geometry { Outline, Point, oval }
import ./grid { columns, grain_at, grain_count }

// A cutter only bites inside this line, beyond which the shell curves away from it.
pub const face_half_width = 68
pub const face_half_height = 54
pub const face_edge: Outline = oval(F64(face_half_width), F64(face_half_height), 3.0, 64)

// Close to the face's edge, this is about how far inside it the point is.
pub fn depth_in_face(point: Point) -> F64 {
  require point.x.abs() <= 80.0 and point.y.abs() <= 70.0

  // The rim's grains begin at these numbers, which the end of this file explains.
  claim if point.x.abs() >= 69.0 or point.y.abs() >= 55.0 { -1000.0 <= result <= 0.0 }

  (across, down) = (point.x.abs() / F64(face_half_width), point.y.abs() / F64(face_half_height))
  (1.0 - across * across * across - down * down * down) * F64(face_half_height) / 3.0
}

pub fn is_in_face(point: Point) -> Bool {
  point.x.abs() < F64(face_half_width)
    and point.y.abs() < F64(face_half_height)
    and depth_in_face(point) > 0.0
}

// The grain at this place, if it's in the face.
pub fn face_grain(x: Int, y: Int) -> Int? {
  claim if result is some(grain) { is_in_box(grain) }

  if -face_half_width <= x <= face_half_width
      and -face_half_height <= y <= face_half_height
      and is_in_face(Point { x: F64(x), y: F64(y) }) {
    grain_at(x, y)
  } else {
    none
  }
}

// The claims that the rim always stays depend on what follows. It has its own numbers, so that a
// larger face is refused here, and doesn't shrink the rim that those claims are about.

pub spec fn is_beyond_box(x: Int, y: Int) -> Bool { x.abs() > 68 or y.abs() > 54 }

pub spec fn is_in_rim(grain: Int) -> Bool {
  is_beyond_box(grain % columns - 80, grain / columns - 70)
}

pub spec fn is_in_box(grain: Int) -> Bool { 0 <= grain < grain_count and not is_in_rim(grain) }
