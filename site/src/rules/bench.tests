const eye = Cut { cutter: :leaf, x: 20, y: -10, turn: 3 }
const mouth = Cut { cutter: :slot, y: 20 }

fn bench_with(cuts: [Cut]) -> Bench { Bench([:leaf, :slot], 3, cuts) }

test "a bench keeps only the saved cuts that the round allows" {
  expect bench_with([Cut { cutter: :fangs }, eye, mouth, eye, mouth]).cuts == [eye, mouth, eye]
}

test "the first cutter in hand is one that hasn't been used yet" {
  expect bench_with([eye]).hand.cutter == :slot
  expect bench_with([mouth, eye]).hand.cutter == :leaf
}

test "a new cut moves with the hand until another cutter is picked up" {
  var bench = bench_with([eye])
  bench.stamp(Point { x: 5.0, y: 5.0 })
  bench.adjust(mouth)
  bench.pick_up(:leaf)
  bench.adjust(bench.hand.sized(9))
  expect bench.cuts == [eye, mouth]
}

test "a cut is mirrored only once, and not onto itself" {
  var bench = Bench([:leaf, :slot], 9, [eye, mouth])
  for index in [0, 0, 2, 1] {
    bench.select(index)
    bench.mirror()
  }

  expect bench.cuts == [eye, mouth, Cut { cutter: :leaf, x: -20, y: -10, turn: -3 }]
}

test "an upright slot on the middle line is its own mirror image" {
  nose = Cut { cutter: :slot, turn: 18 }
  var bench = bench_with([nose])
  bench.select(0)
  bench.mirror()
  expect bench.cuts == [nose]
}

test "removing twice takes only the selected cut" {
  var bench = bench_with([eye, mouth])
  bench.select(0)
  bench.remove()
  bench.remove()
  expect bench.cuts == [mouth]
}

test "of two cuts under the pointer, the selected one is found" {
  var bench = bench_with([mouth, mouth, eye])
  expect bench.cut_at(mouth.middle()) == 1
  bench.select(0)
  expect bench.cut_at(mouth.middle()) == 0
  expect bench.cut_at(Point { x: -40.0, y: 0.0 }) is none
}
