import crc { crc32 }
import ./cutters { Cut }
import ./geometry { depth_inside }
import ./mesh { Day }
import ./pumpkin { Pumpkin }

pub fn box(x: F64, y: F64, width: F64, height: F64) -> Outline {
  [
    Point { x, y },
    Point { x: x + width, y },
    Point { x: x + width, y: y + height },
    Point { x, y: y + height },
  ]
}

// A face as the judge sees it, in a few words. Any square that changes changes the checksum.
pub fn summary_of(face: [Outline]) -> Text {
  squares = Sheet(face).is_open.map(is_open => if is_open { u8(1) } else { u8(0) })
  "{face.size} open, {squares.count(it => it == 1)} squares, checksum {crc32(0, squares).hex(8)}"
}

// Compares lines with those of a file in recorded/, apart from its comments.
pub fn expect_recorded(lines: [Text], file: Str) {
  recorded = file.lines().filter(line => not line.starts_with("#"))
  for index, line in lines { expect line == (recorded.get(index) else "") }
  expect lines.size == recorded.size
}

expect Sheet([box(-3.0, 7.0, 10.0, 5.0)]).is_open.count(it => it) == 200
expect not Sheet([]).is_open.has(true)

test "a square is shaded just if it's inside an opening" (cuts: [Cut; 4], day: Day) {
  face = Pumpkin(cuts).face_on(day)
  sheet = Sheet(face)
  for square in 0..square_count by 61 {
    middle = Point { x: F64(square % 320) / 2.0 - 79.75, y: F64(square / 320) / 2.0 - 59.75 }
    depth = face.map(outline => depth_inside(outline, middle)).max() else panic("no opening")
    if depth.abs() > 1e-9 { expect sheet.is_open[square] == (depth > 0.0) }
  }
}

test "no opening sags off the paper" (cuts: [Cut; 12]) {
  for outline in Pumpkin(cuts).face_on(10) {
    expect outline.all(point => point.x.abs() < 79.0 and -59.0 < point.y < 99.0)
  }
}
