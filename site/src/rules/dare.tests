import ./judge { marks }
import ./pumpkin { Pumpkin }

expect code_for([Cut { cutter: :fangs, x: -54, y: 40, turn: 1, size: 9 }]) == "010800502509"

test "a link that was sent with every cutter still means the same cuts" {
  dare = round_from(
    "09 0000000001 0110100902 0220201203 0330301b04 0436282405 0540402d06 0650503607 0760083f08 086c184809".replace(
      " ",
      "",
    )
  )
  expect dare?.champion == [
    Cut { cutter: :triangle, x: -54, y: -40, turn: -36, size: 1 },
    Cut { cutter: :circle, x: -38, y: -24, turn: -27, size: 2 },
    Cut { cutter: :wedge, x: -22, y: -8, turn: -18, size: 3 },
    Cut { cutter: :leaf, x: -6, y: 8, turn: -9, size: 4 },
    Cut { cutter: :moon, x: 0, y: 0, turn: 0, size: 5 },
    Cut { cutter: :slot, x: 10, y: 24, turn: 9, size: 6 },
    Cut { cutter: :smile, x: 26, y: 40, turn: 18, size: 7 },
    Cut { cutter: :grin, x: 42, y: -32, turn: 27, size: 8 },
    Cut { cutter: :fangs, x: 54, y: -16, turn: 36, size: 9 },
  ]
}

test "a code gives back its cuts, and none of its beginnings is a dare" (
  all: [Cut; 12],
  count: u8,
) {
  cuts = all[..1 + count % 12]
  code = code_for(cuts)
  expect round_from(code)?.champion == cuts
  for size in 0..code.size { expect round_from(code[..size]) is none }
}

test "a damaged code is refused" {
  expect round_from(each("00", "pumpkin", "010900502509", "0108ff502509", "010800502500")) is none
}

test "a dare has from 1 to 12 cuts" {
  cut = "0436282405"
  expect round_from("0c{cut.repeat(12)}") is not none and round_from("0d{cut.repeat(13)}") is none
  expect round_from("01{cut}{cut}") is none
}

// Two blank faces would be alike.
test "no dare's portrait has sagged shut" (cut: Cut) {
  dare = round_from(code_for([cut])) else panic("refused")
  expect marks(Pumpkin([]), dare.portraits()) == [0]
}
