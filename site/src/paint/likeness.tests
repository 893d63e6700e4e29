import ../rules/cutters { Cut }

test "a card has room for any face" (cuts: [Cut; 12], day: Day) { expect_room(cuts, day) }

test "a card has room for a cut that runs down into the cheek" {
  expect_room([Cut { cutter: :grin, y: 22, turn: 9, size: 6 }], 10)
}

fn expect_room(cuts: [Cut], day: Day) {
  frame = frame_for(day)
  for outline in Pumpkin(cuts).face_on(day) {
    expect outline.all(point => point.x.abs() < F64(-frame.left))
    expect outline.all(point => F64(frame.top) < point.y < F64(frame.top + frame.height))
  }
}
