// A small picture of where some cuts lie on the fresh pumpkin's face.
import ../rules/cutters { Cut }
import ../rules/face { face_edge, face_half_height, face_half_width }
import ../rules/geometry { Point }

const face_box =
  "{-face_half_width} {-face_half_height} {2 * face_half_width} {2 * face_half_height}"

pub view Sketch(cuts: List<Cut>) {
  <svg viewBox={face_box} aria-hidden="true">
    <polygon class="face" points={corners_of(face_edge)}/>
    for index, cut in cuts key index {
      <polygon class="cut" points={corners_of(cut.outline())}/>
    }
  </svg>
}

// An outline, as a polygon's `points`.
pub fn corners_of(outline: [Point]) -> Text {
  outline.map(point => "{point.x.to_fixed(1)},{point.y.to_fixed(1)}").join(" ")
}
