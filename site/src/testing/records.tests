// Compares faces with those in rules/recorded, which stand for what players already have.
import crc { crc32 }
import ../rules/geometry { Outline }
import ../rules/sheet { Sheet }

// A face as the judge sees it, in a few words. Any square that changes changes the checksum.
pub fn summary_of(face: [Outline]) -> Text {
  squares = Sheet(face).is_open.map(is_open => if is_open { u8(1) } else { u8(0) })
  "{face.size} open, {squares.count(it => it == 1)} squares, checksum {crc32(0, squares).hex(8)}"
}

// Compares lines with those of a file in recorded/, apart from its comments.
pub fn expect_recorded(lines: [Text], file: Str) {
  recorded = file.lines().filter(line => not line.starts_with("#"))
  for index, line in lines { expect line == (recorded.get(index) else "") }
  expect lines.size == recorded.size
}
