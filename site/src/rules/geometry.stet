// Points and polygons. Lengths are in grains, the smallest bits of shell that can be cut. The
// origin is the middle of the fresh pumpkin, and y grows downward, as it does on a canvas.
import math { tau }

pub data Point { x: F64, y: F64 }

// The corners of a polygon, in order. The last one joins the first.
pub type Outline = List<Point>

pub fn Point.plus(self, other: Point) -> Point { Point { x: @x + other.x, y: @y + other.y } }
pub fn Point.minus(self, other: Point) -> Point { Point { x: @x - other.x, y: @y - other.y } }
pub fn Point.times(self, factor: F64) -> Point { Point { x: @x * factor, y: @y * factor } }
pub fn Point.dot(self, other: Point) -> F64 { @x * other.x + @y * other.y }
fn Point.cross(self, other: Point) -> F64 { @x * other.y - @y * other.x }
pub fn Point.length(self) -> F64 { @dot(self).sqrt() }

// Turns the point clockwise about the origin.
pub fn Point.turned(self, degrees: Int) -> Point {
  angle = F64(degrees).to_radians()
  (sine, cosine) = (angle.sin(), angle.cos())
  Point { x: @x * cosine - @y * sine, y: @x * sine + @y * cosine }
}

pub fn mix(from: F64, to: F64, share: F64) -> F64 { from + (to - from) * share }

// An ellipse about the origin if `squareness` is 2, and more like a box as that grows.
pub fn oval(half_width: F64, half_height: F64, squareness: F64, corners: Size) -> Outline {
  List.filled_by(corners, corner => {
    angle = tau * F64(corner) / F64(corners)
    (across, down) = (angle.cos(), angle.sin())
    reach = (across.abs().pow(squareness) + down.abs().pow(squareness)).pow(-1.0 / squareness)
    Point { x: half_width * reach * across, y: half_height * reach * down }
  })
}

// Where the edge from `a` to `b` crosses the level line at `y`, if it does. An end that's exactly
// on the line counts as above it, so every line crosses a closed outline an even number of times.
pub fn crossing(a: Point, b: Point, y: F64) -> F64? {
  if (a.y > y) == (b.y > y) { return none }
  mix(a.x, b.x, (y - a.y) / (b.y - a.y))
}

// Anything smaller than this may be no more than an error in the arithmetic.
const rounding = 1e-11

// Where the edge from `c` to `d` meets the one from `a` to `b`, if it comes from that one's left.
// So edges that cross or touch have one meeting between them, and parallel edges have none.
pub fn meeting(a: Point, b: Point, c: Point, d: Point) -> Point? {
  (one, other, offset) = (b.minus(a), d.minus(c), c.minus(a))
  slant = one.cross(other)
  if slant < rounding { return none }
  (along_one, along_other) = (offset.cross(other) / slant, offset.cross(one) / slant)
  if max((along_one - 0.5).abs(), (along_other - 0.5).abs()) > 0.5 + rounding { return none }
  a.plus(one.times(along_one))
}

// Draws every edge of a clockwise outline in, by no more than twice this tiny distance.
pub fn shrunk(outline: [Point], distance: F64) -> Outline {
  List.filled_by(outline.size, index => {
    corner = outline[index]
    before = corner.minus(outline[(index + outline.size - 1) % outline.size])
    after = outline[(index + 1) % outline.size].minus(corner)
    onward = before.times(distance / before.length()).plus(after.times(distance / after.length()))
    corner.plus(Point { x: -onward.y, y: onward.x })
  })
}

// How far inside the outline the point is. That's negative for a point outside it.
pub fn depth_inside(outline: [Point], point: Point) -> F64 {
  var nearest = F64.infinity(), is_inside = false
  for index, a in outline {
    b = outline[(index + 1) % outline.size]
    nearest = min(nearest, squared_distance_to_edge(a, b, point))
    if crossing(a, b, point.y) is some(x) and x > point.x { is_inside = not is_inside }
  }

  if is_inside { nearest.sqrt() } else { -nearest.sqrt() }
}

fn squared_distance_to_edge(a: Point, b: Point, point: Point) -> F64 {
  (edge, offset) = (b.minus(a), point.minus(a))
  along = (offset.dot(edge) / edge.dot(edge)).clamp(0.0, 1.0)
  gap = offset.minus(edge.times(along))
  gap.dot(gap)
}

// The top left and bottom right corners of the smallest box that holds the outline.
pub fn bounds(outline: [Point]) -> (Point, Point) {
  var low = outline[0], high = outline[0]
  for point in outline {
    low = Point { x: min(low.x, point.x), y: min(low.y, point.y) }
    high = Point { x: max(high.x, point.x), y: max(high.y, point.y) }
  }

  (low, high)
}

pub fn middle_of(outline: [Point]) -> Point {
  (low, high) = bounds(outline)
  low.plus(high).times(0.5)
}
