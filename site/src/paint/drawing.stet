// Small helpers for drawing on a canvas in grains.
import browser
import math { tau }
import ../rules/geometry { Outline, Point }

pub type Pen = CanvasRenderingContext2D

// The part of the world that a canvas shows, and how many of its own pixels it has for a grain.
pub data Frame { left: Int, top: Int, width: Int, height: Int, scale: Int }

pub fn Frame.pixels_across(self) -> Int { @width * @scale }
pub fn Frame.pixels_down(self) -> Int { @height * @scale }

// The place that a pointer is over, however large the canvas is shown.
pub fn Frame.point_under(self, event: PointerEvent) -> Point {
  grains_a_pixel = F64(@width) / event.width
  Point { x: F64(@left) + event.x * grains_a_pixel, y: F64(@top) + event.y * grains_a_pixel }
}

// Wipes the canvas, and returns a pen that draws on it in grains.
pub fn Frame.fresh_pen(self, canvas: HTMLCanvasElement) -> Pen? {
  pen = try canvas.get_context("2d")
  pen.set_transform(@scale, 0, 0, @scale, -@left * @scale, -@top * @scale)
  pen.clear_rect(@left, @top, @width, @height)
  pen.line_join = :round
  pen.line_cap = :round
  pen
}

pub fn points(pairs: [(Int, Int)]) -> Outline {
  pairs.map(((x, y)) => Point { x: F64(x), y: F64(y) })
}

// Makes these outlines the pen's path.
pub fn trace(pen: Pen, outlines: [Outline]) {
  pen.begin_path()
  for outline in outlines {
    add_line(pen, outline)
    pen.close_path()
  }
}

pub fn fill(pen: Pen, outlines: [Outline], color: Str) {
  trace(pen, outlines)
  pen.fill_style = color
  pen.fill(:evenodd)
}

// Draws along the pen's path.
pub fn stroke(pen: Pen, color: Str, width: F64) {
  pen.stroke_style = color
  pen.line_width = width
  pen.stroke()
}

pub fn dashed(pen: Pen, outlines: [Outline], color: Str, width: F64) {
  trace(pen, outlines)
  pen.set_line_dash([2.0 * width, 2.5 * width])
  stroke(pen, color, width)
  pen.set_line_dash(List<F64>())
}

// Draws a line that doesn't return to its start.
pub fn line(pen: Pen, through: [Point], color: Str, width: F64) {
  pen.begin_path()
  add_line(pen, through)
  stroke(pen, color, width)
}

fn add_line(pen: Pen, through: [Point]) {
  for index, point in through {
    if index == 0 { pen.move_to(point.x, point.y) } else { pen.line_to(point.x, point.y) }
  }
}

pub fn dot(pen: Pen, middle: Point, radius: F64, color: Str) {
  pen.begin_path()
  pen.arc(middle.x, middle.y, radius, 0, tau)
  pen.fill_style = color
  pen.fill()
}

// Colors that are evenly spaced from the middle of a circle to its edge.
pub fn rings(pen: Pen, middle: Point, radius: F64, colors: [Text]) -> CanvasGradient {
  with_colors(pen.create_radial_gradient(middle.x, middle.y, 0, middle.x, middle.y, radius), colors)
}

// Colors that are evenly spaced from one height to another.
pub fn bands(pen: Pen, top: F64, bottom: F64, colors: [Text]) -> CanvasGradient {
  with_colors(pen.create_linear_gradient(0, top, 0, bottom), colors)
}

fn with_colors(gradient: CanvasGradient, colors: [Text]) -> CanvasGradient {
  for index, color in colors {
    gradient.add_color_stop(F64(index) / F64(colors.size - 1), color)
  }

  gradient
}
