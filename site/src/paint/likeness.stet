// A portrait, with the carver's own openings laid over it.
import browser
import ../rules/judge { Portrait }
import ../rules/mesh { Day }
import ../rules/pumpkin { Pumpkin }
import ./drawing { Frame, Pen, fill, trace }
import ./lantern

pub const wanted_color = "#8fc7f5"
pub const matched_color = "#ffe27a"
pub const extra_color = "#d9463e"

// The frame follows the face down as the days go by.
pub fn frame_for(day: Day) -> Frame {
  Frame { left: -83, top: -58 + day, width: 166, height: 130, scale: 4 }
}

pub fn paint(pen: Pen, portrait: Portrait, carved: Pumpkin) {
  face = carved.face_on(portrait.day)
  lantern.paint_in_shadow(pen, carved.sags[portrait.day])
  fill(pen, face, extra_color)
  fill(pen, portrait.face, wanted_color)
  pen.save()
  trace(pen, portrait.face)
  pen.clip(:evenodd)
  fill(pen, face, matched_color)
  pen.restore()
}
