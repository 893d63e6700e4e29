// A dare is a round made from someone's own carving, which travels in a link.
import codec
import ./cutters { Across, Cut, CutSize, Cutter, Down, Turn, half_turn, reach_across, reach_down }
import ./round { Round, free_cut_limit }

// A code is the number of cuts and then five bytes for each, in hexadecimal. The end of this file
// spells that out.
const bytes_a_cut = 5

pub fn code_for(cuts: [Cut]) -> Text {
  require cuts.size <= free_cut_limit
  claim codec.hex_decoded(result) is some(sent) and spells(sent, cuts)

  var bytes: List<u8> = [u8(cuts.size)]
  for at, cut in cuts {
    invariant bytes.size == 1 + 5 * at and bytes[0] == cuts.size
    invariant every done in 0..at { spells_cut(bytes, 1 + 5 * done, cuts[done]) }

    bytes.extend(bytes_of(cut))
  }

  codec.hex(bytes)
}

// This is none if the code doesn't spell a carving, as when it has been cut short.
pub fn round_from(code: Str) -> Round? {
  claim never panics

  // A dare is the carving that its code spells, judged on day 10, with none of it given away.
  claim if result is some(dare) {
    codec.hex_decoded(code) is some(bytes) and spells(bytes, dare.champion)
  }

  claim if result is some(dare) {
    1 <= dare.champion.size <= 12
      and dare.days == [10]
      and dare.head_start == 0
      and dare.decoys.is_empty()
  }

  // Its cuts and its ribbon are filed under its code in small letters, however the link spells it.
  claim if result is some(dare) {
    codec.hex_decoded(code) is some(bytes) and dare.id == "dare-{codec.hex(bytes)}"
  }

  // Every carving of 1 to 12 cuts is accepted, and comes back as it was sent.
  claim every cuts: List<Cut> {
    if 1 <= cuts.size <= 12 and codec.hex_decoded(code) is some(bytes) and spells(bytes, cuts) {
      result is some(dare) and dare.champion == cuts
    }
  }

  bytes = try codec.from_hex(code)
  count = Int(try bytes.first())
  if not (1 <= count <= free_cut_limit) or bytes.size != 1 + count * bytes_a_cut { return none }

  var champion = List<Cut>()
  for chunk in bytes[1..].chunks(bytes_a_cut) { champion.push(try cut_from(chunk)) }
  Round {
    id: "dare-{codec.hex(bytes)}",
    name: "A Friend's Dare",
    brief: "Someone carved a pumpkin, and this is what ten days made of it. Can you work out how they cut it?",
    champion,
  }
}

// The same dare, under a blind round's rules.
pub fn blind_round_from(code: Str) -> Round? {
  claim never panics

  // It has the same portrait and cutters, but is filed apart.
  claim if round_from(code) returns found {
    if found is some(dare) {
      result is some(blind)
        and blind.is_blind()
        and blind.id == "blind-{dare.id}"
        and blind.champion == dare.champion
        and blind.days == dare.days
    } else {
      result is none
    }
  }

  dare = try round_from(code)
  Round {
    ..dare,
    id: "blind-{dare.id}",
    name: "A Friend's Blind Dare",
    brief: "You have five pumpkins to match a friend's, and you see each sag only once you call the judge.",
    kind: :blind_dare,
  }
}

fn bytes_of(cut: Cut) -> List<u8> {
  claim cut_from(result) == cut
  claim result.size == 5 and spells_cut(result, 0, cut)

  [
    u8(Int(cut.cutter)),
    u8(cut.x + reach_across),
    u8(cut.y + reach_down),
    u8(cut.turn + half_turn),
    u8(cut.size),
  ]
}

fn cut_from(bytes: [u8]) -> Cut? {
  [cutter, x, y, turn, size] = bytes else return none
  Cut {
    cutter: try Cutter.all.get(cutter),
    x: try Across.of(Int(x) - reach_across),
    y: try Down.of(Int(y) - reach_down),
    turn: try Turn.of(Int(turn) - half_turn),
    size: try CutSize.of(size),
  }
}

pub proof fn a_link_carries_its_carving(cuts: [Cut]) {
  require 1 <= cuts.size <= 12
  claim if code_for(cuts) returns code and round_from(code) returns found {
    found is some(dare) and dare.champion == cuts
  }
}

// Links that have been sent depend on what follows. It has its own numbers, so that a change to the
// cutters' order or to a cut's reach is refused here, and doesn't change what those links mean.

spec fn spells(bytes: [u8], cuts: [Cut]) -> Bool {
  bytes.size == 1 + 5 * cuts.size
    and bytes[0] == cuts.size
    and every index, cut in cuts { spells_cut(bytes, 1 + 5 * index, cut) }
}

spec fn spells_cut(bytes: [u8], at: Int, cut: Cut) -> Bool {
  0 <= at <= bytes.size - 5
    and bytes[at] == number_of(cut.cutter)
    and bytes[at + 1] == cut.x + 54
    and bytes[at + 2] == cut.y + 40
    and bytes[at + 3] == cut.turn + 36
    and bytes[at + 4] == cut.size
}

spec fn number_of(cutter: Cutter) -> Int {
  match cutter {
    :triangle => 0
    :circle => 1
    :wedge => 2
    :leaf => 3
    :moon => 4
    :slot => 5
    :smile => 6
    :grin => 7
    :fangs => 8
  }
}
