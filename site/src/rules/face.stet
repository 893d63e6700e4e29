// The part of the shell that can be carved.
import ./geometry { Outline, Point, oval }

// A cutter only bites inside this line, beyond which the shell curves away from it.
const face_half_width = 68.0
const face_half_height = 54.0
pub const face_edge: Outline = oval(face_half_width, face_half_height, 3.0, 64)

// Close to the face's edge, this is about how far inside it the point is.
pub fn depth_in_face(point: Point) -> F64 {
  require point.x.abs() <= 80.0 and point.y.abs() <= 70.0
  claim if point.x.abs() >= 69.0 or point.y.abs() >= 55.0 { -1000.0 <= result <= 0.0 }

  (across, down) = (point.x.abs() / face_half_width, point.y.abs() / face_half_height)
  (1.0 - across * across * across - down * down * down) * face_half_height / 3.0
}

pub fn is_in_face(point: Point) -> Bool {
  point.x.abs() < face_half_width
    and point.y.abs() < face_half_height
    and depth_in_face(point) > 0.0
}
