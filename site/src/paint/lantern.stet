// The pumpkin itself. Everything on it is laid out on the fresh shell, and moved by the sag.
import browser
import random
import ../rules/geometry { Outline, Point, middle_of, mix, oval }
import ../rules/mesh { Sag }
import ../rules/rubble { Piece }
import ./drawing { Pen, bands, dot, fill, line, points, rings, stroke, trace }

data Lobe { middle: Point, half_width: F64, outline: Outline }

fn lobe(x: F64, half_width: F64, half_height: F64) -> Lobe {
  middle = Point { x, y: 0.0 }
  outline = oval(half_width, half_height, 2.35, 90).map(point => point.plus(middle))
  Lobe { middle, half_width, outline }
}

// These are in the order that they're painted, from the back to the front.
const lobes: List<Lobe> = [
  lobe(-39.0, 38.0, 56.0),
  lobe(39.0, 38.0, 56.0),
  lobe(-29.0, 35.0, 60.0),
  lobe(29.0, 35.0, 60.0),
  lobe(-16.0, 29.0, 62.5),
  lobe(16.0, 29.0, 62.5),
  lobe(0.0, 18.0, 62.5),
]

const stem: Outline = points([
  (-11, -57), (-6, -63), (-4, -71), (-1, -78), (4, -83), (8, -84), (12, -79), (8, -76), (6, -71),
  (6, -63), (11, -57), (4, -55), (0, -56), (-4, -55),
])

const blemishes: List<Point> = scatter_blemishes()

fn scatter_blemishes() -> List<Point> {
  var dice = random.new(10)
  List.filled_by(90, _ => {
    place = Point { x: 0.45 + 0.55 * dice.float(), y: 0.0 }.turned(dice.below(360))
    Point { x: 71.0 * place.x, y: 56.0 * place.y }
  })
}

// `age` runs from 0 on the night of the carving to 1 on the last day.
pub fn paint(pen: Pen, sag: Sag, face: [Outline], age: F64) {
  for part in lobes { paint_lobe(pen, part, sag, age) }
  paint_blemishes(pen, sag, age)
  paint_stem(pen, sag, age)
  paint_openings(pen, face, age)
}

// Only the pumpkin's shape, dimly.
pub fn paint_in_shadow(pen: Pen, sag: Sag) {
  for part in lobes {
    fill(pen, [sag.moved_outline(part.outline)], "#33202a")
    stroke(pen, "#281923", 0.8)
  }
}

// The skin dulls and browns as it ages.
fn skin(age: F64, lightness: F64) -> Text {
  "hsl({12.0 + 0.3 * lightness} {mix(92.0, 68.0, age)}% {lightness * mix(1.0, 0.8, age)}%)"
}

fn paint_lobe(pen: Pen, part: Lobe, sag: Sag, age: F64) {
  light = sag.moved(Point { x: part.middle.x * 1.25, y: -14.0 })
  brightness = 50.0 - 0.2 * part.middle.x.abs()
  trace(pen, [sag.moved_outline(part.outline)])

  // Stretching the pen after the path is laid makes the shading as tall as the lobe.
  pen.save()
  pen.transform(0.3 + part.half_width / 110.0, 0, 0, 1, light.x, light.y)
  colors = [1.0, 0.94, 0.76, 0.42].map(share => skin(age, brightness * share))
  pen.fill_style = rings(pen, Point { x: 0.0, y: 0.0 }, 80.0, colors)
  pen.fill()
  pen.restore()
  stroke(pen, "rgb(70 18 0 / {mix(0.3, 0.5, age)})", mix(0.6, 1.0, age))
}

// The spots come up one after another, from the third day on.
fn paint_blemishes(pen: Pen, sag: Sag, age: F64) {
  for index, place in blemishes {
    growth = age - 0.25 - 0.7 * F64(index) / F64(blemishes.size)
    if growth <= 0.0 { continue }
    color = if index % 4 == 0 { "rgb(140 150 110 / 0.3)" } else { "rgb(50 20 5 / 0.22)" }
    dot(pen, sag.moved(place), growth * F64(2 + index % 3), color)
  }
}

fn paint_stem(pen: Pen, sag: Sag, age: F64) {
  root = Point { x: 0.0, y: -58.0 }
  drop = sag.moved(root).minus(root)
  hue = mix(85.0, 35.0, age)
  pen.save()
  pen.translate(drop.x, drop.y)
  trace(pen, [stem])
  pen.fill_style = bands(pen, -84.0, -55.0, ["hsl({hue} 32% 38%)", "hsl({hue} 38% 17%)"])
  pen.fill()
  line(pen, points([(-4, -57), (-2, -64), (-1, -72), (5, -81)]), "rgb(0 0 0 / 0.25)", 0.7)
  line(pen, points([(4, -57), (2, -64), (3, -72), (8, -80)]), "rgb(0 0 0 / 0.25)", 0.7)
  pen.restore()
}

fn paint_openings(pen: Pen, face: [Outline], age: F64) {
  pen.save()
  pen.shadow_color = "rgb(255 196 70 / 0.9)"
  pen.shadow_blur = 50
  trace(pen, face)
  stroke(pen, "rgb(80 22 0 / {mix(0.5, 0.9, age)})", mix(0.8, 1.8, age))
  fill(pen, face, "hsl(40 100% {mix(60.0, 55.0, age)}%)")
  pen.restore()

  // The far side of each cut is drawn a little smaller, which shows how thick the shell is.
  pen.save()
  pen.clip(:evenodd)
  trace(pen, face.map(outline => outline.map(point => Point {
    x: point.x * 0.95,
    y: point.y - 1.8,
  })))

  pen.fill_style = rings(pen, Point { x: 0.0, y: 30.0 }, 85.0, ["#fffbe0", "#fff0a0", "#ffd75e"])
  pen.fill()
  pen.restore()
}

// A piece that was cut off so many seconds ago, and is tipping over as it falls.
pub fn paint_falling(pen: Pen, piece: Piece, seconds: F64) {
  middle = middle_of(piece[0])
  drop = Point { x: 14.0 * seconds, y: 300.0 * seconds * seconds }
  degrees = (110.0 * seconds).to_int_clamped()
  outlines = piece.map(
    outline => outline.map(point => point.minus(middle).turned(degrees).plus(middle).plus(drop))
  )
  fill(pen, outlines, skin(0.0, 45.0))
  stroke(pen, "#f7b23b", 0.9)
}
