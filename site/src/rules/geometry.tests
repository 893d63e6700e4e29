const square: Outline = [
  Point { x: 0.0, y: 0.0 },
  Point { x: 10.0, y: 0.0 },
  Point { x: 10.0, y: 10.0 },
  Point { x: 0.0, y: 10.0 },
]

expect depth_inside(square, Point { x: 3.0, y: 5.0 }) == 3.0
expect depth_inside(square, Point { x: -2.0, y: 5.0 }) == -2.0
expect depth_inside(square, Point { x: 13.0, y: 14.0 }) == -5.0

// This point is level with two corners.
expect depth_inside(square, Point { x: -4.0, y: 0.0 }) == -4.0

expect bounds(square) == (Point { x: 0.0, y: 0.0 }, Point { x: 10.0, y: 10.0 })

test "a quarter turn takes up to right" {
  expect Point { x: 0.0, y: -1.0 }.turned(90).minus(Point { x: 1.0, y: 0.0 }).length() < 1e-9
}
