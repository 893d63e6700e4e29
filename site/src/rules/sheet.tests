import ../testing/carvings { rectangle }
import ./cutters { Cut }
import ./geometry { depth_inside }
import ./mesh { Day }
import ./pumpkin { Pumpkin }

expect Sheet([rectangle(-3.0, 7.0, 10.0, 5.0)]).is_open.count(it => it) == 200
expect not Sheet([]).is_open.has(true)

test "a square is shaded just if it's inside an opening" (cuts: [Cut; 4], day: Day) {
  face = Pumpkin(cuts).face_on(day)
  sheet = Sheet(face)
  for square in 0..square_count by 61 {
    middle = Point { x: F64(square % 320) / 2.0 - 79.75, y: F64(square / 320) / 2.0 - 59.75 }
    depth = face.map(outline => depth_inside(outline, middle)).max() else panic("no opening")
    if depth.abs() > 1e-9 { expect sheet.is_open[square] == (depth > 0.0) }
  }
}

test "no opening sags off the paper" (cuts: [Cut; 12]) {
  for outline in Pumpkin(cuts).face_on(10) {
    expect outline.all(point => point.x.abs() < 79.0 and -59.0 < point.y < 99.0)
  }
}
