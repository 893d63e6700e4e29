// Reads the kind of PNG that a canvas makes, which has four bytes for a pixel and isn't interlaced.
import gzip

pub type Bitmap { pub readonly width: Int, pub readonly rows: List<List<u8>> }

pub fn Bitmap.from_png(png: [u8]) -> Bitmap {
  expect png[24..29] == [8, 6, 0, 0, 0]
  width = Int(png.be32(16) else panic("no header"))
  var packed = List<u8>(), at = 8
  while png.be32(at) is some(size) {
    if png[at + 4..at + 8] == "IDAT".bytes { packed.extend(png[at + 8..at + 8 + size]) }
    at += 12 + size
  }

  var rows = List<List<u8>>(), above = List.filled(4 * width, u8(0))
  for line in gzip.decompress(packed, format: :zlib).chunks(1 + 4 * width) {
    above = unfiltered(line[0], line[1..], above)
    rows.push(above)
  }

  Bitmap { width, rows }
}

fn unfiltered(filter: u8, line: [u8], above: [u8]) -> List<u8> {
  var row = List<u8>()
  for at, byte in line {
    (left, corner) = if at < 4 { (0, 0) } else { (Int(row[at - 4]), Int(above[at - 4])) }
    up = Int(above[at])
    guess = match filter {
      0 => 0
      1 => left
      2 => up
      3 => (left + up) / 2
      else => [left, up, corner].sorted_by(it => (left + up - corner - it).abs())[0]
    }

    row.push(u8.wrap(guess + byte))
  }

  row
}

pub fn Bitmap.color_at(self, x: Int, y: Int) -> (Int, Int, Int) {
  row = @rows[y]
  (Int(row[4 * x]), Int(row[4 * x + 1]), Int(row[4 * x + 2]))
}
