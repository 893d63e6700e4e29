// A picture to save: the pumpkin on three days, side by side, above a caption. This is laid out in
// the picture's own pixels, so the screen has no say in it.
import browser
import ../rules/mesh { day_name, last_day }
import ../rules/picture { Caption, Panel }
import ./drawing { Pen }
import ./lantern
import ./scenery { frame }

const width = 1800
const height = 800
const panel_width = width / 3
const panel_height = panel_width * frame.height / frame.width
const label_height = 72
const margin = 40

// These are the page's own, from style.css.
const typeface = `"Iowan Old Style", "Palatino Linotype", Palatino, Georgia, serif`
const night = "#120e1f"
const label_ground = "#1e1830"
const candle = "#ffd75e"
const title_color = "#f9a03f"

// Returns none if the browser has no canvas to spare.
pub fn paint(panels: [Panel], caption: Caption) -> HTMLCanvasElement? {
  pen = try new_pen(width, height)
  fill_box(pen, 0, 0, width, height, night)
  fill_box(pen, 0, panel_height, width, label_height, label_ground)
  pen.image_smoothing_quality = :high
  for index, panel in panels {
    left = index * panel_width
    scene = try paint_scene(panel)
    pen.draw_image(scene, left, 0, panel_width, panel_height) catch _ { return none }
    if index > 0 {
      fill_box(pen, left - 3, 0, 6, panel_height + label_height, night)
    }

    set_type(pen, 40, "white")
    write(pen, day_name(panel.day), left, panel_width, baseline: panel_height + 50)
  }

  paint_caption(pen, caption)
  finished(pen)
}

// A scene is painted at the stage's size and then shrunk, since its glow is measured in pixels.
fn paint_scene(panel: Panel) -> HTMLCanvasElement? {
  canvas = (try new_pen(frame.pixels_across(), frame.pixels_down())).canvas
  pen = try frame.fresh_pen(canvas)
  age = F64(panel.day) / F64(last_day)
  scenery.paint(pen, age)
  lantern.paint(pen, panel.sag, panel.face, age)
  finished(pen)
}

// A browser that's short of memory may drop all that was drawn. Not every browser can be asked.
fn finished(pen: Pen) -> HTMLCanvasElement? {
  is_lost = pen.is_context_lost() catch _ { false }
  if is_lost { none } else { pen.canvas }
}

fn paint_caption(pen: Pen, caption: Caption) {
  top = if caption.marks.is_empty() { 684 } else { 656 }
  set_type(pen, 52, title_color)
  write(pen, caption.title, 0, width, baseline: top)
  set_type(pen, 42, "white")
  write(pen, caption.round_name, 0, width, baseline: top + 58)
  set_type(pen, 42, candle)
  write(pen, caption.marks, 0, width, baseline: top + 114)
}

// A canvas that's to be read stays off the graphics card, which may shade the same shapes
// otherwise.
fn new_pen(across: Int, down: Int) -> Pen? {
  canvas = document.create_element("canvas")
  canvas.width = across
  canvas.height = down
  canvas.get_context("2d", will_read_frequently: true)
}

fn fill_box(pen: Pen, left: Int, top: Int, across: Int, down: Int, color: Str) {
  pen.fill_style = color
  pen.fill_rect(left, top, across, down)
}

fn set_type(pen: Pen, size: Int, color: Str) {
  pen.font = "700 {size}px {typeface}"
  pen.fill_style = color

  // Otherwise the letters are fitted to the pixels on some screens, and not on others.
  pen.text_rendering = :geometric_precision
}

// Centers the words in their room. In a font that's too wide for it, they're narrowed to fit.
fn write(pen: Pen, words: Str, left: Int, room: Int, baseline: Int) {
  pen.text_align = :center
  pen.fill_text(words, left + room / 2, baseline, max_width: room - 2 * margin)
}
