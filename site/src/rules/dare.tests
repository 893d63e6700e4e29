expect code_for([Cut { cutter: :fangs, x: -54, y: 40, turn: 1, size: 9 }]) == "010800502509"

test "a code gives back its cuts, and none of its beginnings is a dare" (
  all: [Cut; 12],
  count: u8,
) {
  cuts = all[..1 + count % 12]
  code = code_for(cuts)
  expect round_from(code)?.champion == cuts
  for size in 0..code.size { expect round_from(code[..size]) is none }
}

test "a damaged code is refused" {
  expect round_from(each("00", "pumpkin", "010900502509", "0108ff502509", "010800502500")) is none
}
