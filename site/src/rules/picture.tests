import ./blind_contest { blind_rounds }
import ./contest { own_patch, rounds }

test "a caption has the mark for each portrait, and none in one's own patch" {
  fangs = Cut { cutter: :fangs, y: 32 }
  expect Caption(rounds[5], [fangs]).marks == "Day 4: 41%, Day 10: 34%"
  expect Caption(rounds[7], rounds[7].champion).marks == "First night: 92%, Day 10: 100%"
  expect Caption(own_patch, [fangs]).marks.is_empty()
}

test "every round lists its portraits earliest first, which is their order in a caption" {
  for round in rounds + blind_rounds { expect round.days == round.days.sorted() }
}
