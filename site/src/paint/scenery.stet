// The night sky, the fields and the gatepost behind the pumpkin.
import browser
import math { pi }
import random
import ../rules/geometry { Outline, Point, mix }
import ./drawing { Frame, Pen, bands, dot, fill, line, points, rings }

pub const frame = Frame { left: -110, top: -90, width: 220, height: 190, scale: 6 }

const stars: List<Point> = scatter_stars()

fn scatter_stars() -> List<Point> {
  var dice = random.new(31)
  List.filled_by(80, _ => Point { x: 220.0 * dice.float() - 110.0, y: 130.0 * dice.float() - 90.0 })
}

// `age` runs from 0 on the night of the carving to 1 on the last day.
pub fn paint(pen: Pen, age: F64) {
  pen.fill_style = bands(pen, -90.0, 70.0, ["#0f0d26", "#1f1842", "#3d2553", "#74395a"])
  pen.fill_rect(frame.left, frame.top, frame.width, frame.height)
  for index, star in stars {
    dot(pen, star, 0.2 + 0.1 * F64(index % 4), "rgb(255 244 220 / {0.3 + 0.2 * F64(index % 3)})")
  }

  paint_moon(pen, age)
  fill(pen, [hill(50.0, 0.03, 1.0)], "#2a1a3c")
  fill(pen, [hill(66.0, 0.022, 4.0)], "#181128")
  paint_fence(pen)
}

// The moon waxes from a sliver to full, and climbs as it does.
fn paint_moon(pen: Pen, age: F64) {
  middle = Point { x: mix(93.0, 86.0, age), y: mix(-58.0, -68.0, age) }
  radius = 10.0
  halo = "rgb(255 240 200 / {mix(0.08, 0.3, age)})"
  pen.fill_style = rings(pen, middle, 34.0, [halo, "rgb(255 240 200 / 0)"])
  pen.fill_rect(middle.x - 34.0, middle.y - 34.0, 68, 68)
  dot(pen, middle, radius, "#2b2650")

  shadow_edge = mix(0.6, -1.0, age) * radius
  pen.begin_path()
  pen.arc(middle.x, middle.y, radius, -pi / 2.0, pi / 2.0)
  pen.ellipse(
    middle.x,
    middle.y,
    shadow_edge.abs(),
    radius,
    0,
    pi / 2.0,
    -pi / 2.0,
    counterclockwise: shadow_edge > 0.0,
  )
  pen.fill_style = "#f6edd0"
  pen.fill()
}

fn hill(height: F64, waviness: F64, phase: F64) -> Outline {
  skyline = List.filled_by(45, step => {
    x = 5.0 * F64(step) - 110.0
    Point { x, y: height + 7.0 * (x * waviness + phase).sin() }
  })

  skyline + points([(110, 100), (-110, 100)])
}

fn paint_fence(pen: Pen) {
  fill(pen, [points([(-110, 91), (110, 88), (110, 96), (-110, 99)])], "#2f2026")
  line(pen, points([(-110, 91), (110, 88)]), "#4a3335", 0.6)
  pen.fill_style = bands(pen, 64.0, 100.0, ["#1f1214", "#54382c", "#46302a"])
  pen.fill_rect(-17, 60, 34, 40)
  for x in [-11, -4, 5, 12] {
    line(pen, points([(x, 66), (x + 1, 78), (x - 1, 90), (x, 100)]), "rgb(20 10 10 / 0.4)", 0.5)
  }

  pen.begin_path()
  pen.round_rect(-21, 58, 42, 12, 1.5)
  pen.fill_style = bands(pen, 60.0, 70.0, ["#2a1712", "#6d4733"])
  pen.fill()
}
