import ./cutters { Cut }

fn drop_at(sag: Sag, x: F64, y: F64) -> F64 { sag.moved(Point { x, y }).y - y }
fn last_sag(cuts: [Cut]) -> Sag { age(Shell(cuts))[last_day] }

test "nothing has moved on the night of the carving" (cut: Cut) {
  expect age(Shell([cut]))[0].moved(cut.middle()) == cut.middle()
}

test "the shell sinks a little more each day" {
  sags = age(Shell([Cut { cutter: :smile, y: 20 }]))
  for day in 1..=last_day {
    expect drop_at(sags[day], 0.0, 0.0) > drop_at(sags[day - 1], 0.0, 0.0) + 0.4
  }
}

test "the pumpkin widens by the same amount each day, to 5% in all" (cut: Cut) {
  for day, sag in age(Shell([cut])) {
    expect sag.moved(Point { x: 60.0, y: 10.0 }).x.is_near(60.0 + 0.3 * F64(day), 1e-9)
  }
}

test "the cheeks, which overhang the post, sink more than the middle" {
  sag = last_sag([])
  expect drop_at(sag, 60.0, 30.0) > drop_at(sag, 30.0, 30.0) + 4.0
  expect drop_at(sag, 30.0, 30.0) > drop_at(sag, 0.0, 30.0) + 4.0
}

test "the wider a cut, the more the shell above it slumps" {
  drops = [1, 5, 9].map(size => {
    drop_at(last_sag([Cut { cutter: :grin, y: 20 }.sized(size)]), 0.0, 0.0)
  })

  expect drop_at(last_sag([]), 0.0, 0.0) < drops[0] < drops[1] < drops[2]
}

test "a cut on one side lowers that side" {
  sag = last_sag([Cut { cutter: :smile, x: 30, y: 20 }])
  expect drop_at(sag, 30.0, 0.0) > drop_at(sag, -30.0, 0.0) + 2.0
}

test "a post of shell in a mouth holds the lip up" {
  half = Cut { cutter: :slot, x: 27, y: 20 }
  propped = last_sag([half, half.mirrored()])
  open = last_sag([half, half.mirrored(), Cut { cutter: :slot, y: 20 }])
  expect drop_at(open, 0.0, 10.0) > drop_at(propped, 0.0, 10.0) + 1.0
}

test "mirrored cuts give a mirrored sag" (cut: Cut) {
  (sag, mirrored) = (last_sag([cut]), last_sag([cut.mirrored()]))
  for x in [-50.0, -12.5, 33.0] {
    expect drop_at(sag, x, 0.0).is_near(drop_at(mirrored, -x, 0.0), 0.01)
  }
}

test "the shell never passes through itself" (cuts: [Cut; 6]) {
  for sag in age(Shell(cuts)) {
    for upper in 0..knot_count - knots_across {
      expect sag.drops[upper] - sag.drops[upper + knots_across] < F64(spacing)
    }
  }
}
