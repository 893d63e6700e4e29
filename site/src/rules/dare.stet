// A dare is a round made from someone's own carving, which travels in a link.
import codec
import ./cutters { Across, Cut, CutSize, Cutter, Down, Turn, half_turn, reach_across, reach_down }
import ./round { Round, free_cut_limit }

// Links that have been sent depend on this layout, and on the order of the cutters. A code is the
// number of cuts and then five bytes for each, in hexadecimal.
const bytes_a_cut = 5

pub fn code_for(cuts: [Cut]) -> Text {
  require cuts.size <= free_cut_limit

  codec.hex([u8(cuts.size)] + cuts.flat_map(cut => bytes_of(cut)))
}

// This is none if the code is damaged or has been cut short.
pub fn round_from(code: Str) -> Round? {
  bytes = try codec.from_hex(code)
  count = Int(try bytes.first())
  if not (1 <= count <= free_cut_limit) or bytes.size != 1 + count * bytes_a_cut { return none }

  var champion = List<Cut>()
  for chunk in bytes[1..].chunks(bytes_a_cut) { champion.push(try cut_from(chunk)) }
  Round {
    id: "dare-{code}",
    name: "A Friend's Dare",
    brief: "Someone carved a pumpkin, and this is what ten days made of it. Can you work out how they cut it?",
    champion,
  }
}

fn bytes_of(cut: Cut) -> List<u8> {
  claim cut_from(result) == cut

  [
    u8(Int(cut.cutter)),
    u8(cut.x + reach_across),
    u8(cut.y + reach_down),
    u8(cut.turn + half_turn),
    u8(cut.size),
  ]
}

fn cut_from(bytes: [u8]) -> Cut? {
  [cutter, x, y, turn, size] = bytes else return none
  Cut {
    cutter: try Cutter.all.get(cutter),
    x: try Across.of(Int(x) - reach_across),
    y: try Down.of(Int(y) - reach_down),
    turn: try Turn.of(Int(turn) - half_turn),
    size: try CutSize.of(size),
  }
}
