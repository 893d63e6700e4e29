import ../testing/carvings { ring }
import ./cutters { Cut, CutSize, Cutter, Down }
import ./geometry { depth_inside }

fn drop_at(sag: Sag, x: F64, y: F64) -> F64 { sag.moved(Point { x, y }).y - y }
fn last_sag(cuts: [Cut]) -> Sag { age(Shell(cuts))[last_day] }

test "nothing has moved on the night of the carving" (cut: Cut) {
  expect age(Shell([cut]))[0].moved(cut.middle()) == cut.middle()
}

test "the shell sinks a little more each day" {
  sags = age(Shell([Cut { cutter: :smile, y: 20 }]))
  for day in 1..=last_day {
    expect drop_at(sags[day], 0.0, 0.0) > drop_at(sags[day - 1], 0.0, 0.0) + 0.4
  }
}

test "the pumpkin widens by the same amount each day, to 5% in all" (cut: Cut) {
  for day, sag in age(Shell([cut])) {
    expect sag.moved(Point { x: 60.0, y: 10.0 }).x.is_near(60.0 + 0.3 * F64(day), 1e-9)
  }
}

test "the cheeks, which overhang the post, sink more than the middle" {
  sag = last_sag([])
  expect drop_at(sag, 60.0, 30.0) > drop_at(sag, 30.0, 30.0) + 4.0
  expect drop_at(sag, 30.0, 30.0) > drop_at(sag, 0.0, 30.0) + 4.0
}

test "the wider a cut, the more the shell above it slumps" {
  drops = [1, 5, 9].map(size => {
    drop_at(last_sag([Cut { cutter: :grin, y: 20 }.sized(size)]), 0.0, 0.0)
  })

  expect drop_at(last_sag([]), 0.0, 0.0) < drops[0] < drops[1] < drops[2]
}

test "a cut on one side lowers that side" {
  sag = last_sag([Cut { cutter: :smile, x: 30, y: 20 }])
  expect drop_at(sag, 30.0, 0.0) > drop_at(sag, -30.0, 0.0) + 2.0
}

test "a post of shell in a mouth holds the lip up" {
  half = Cut { cutter: :slot, x: 27, y: 20 }
  propped = last_sag([half, half.mirrored()])
  open = last_sag([half, half.mirrored(), Cut { cutter: :slot, y: 20 }])
  expect drop_at(open, 0.0, 10.0) > drop_at(propped, 0.0, 10.0) + 1.0
}

// The stem presses and the post bears out to this far from the middle.
type OverThePost = Int where -30 <= it <= 30

// The height of the first whole grain of shell above a cut's middle, or below it if `step` is 1.
fn lip_of(cut: Cut, step: F64) -> F64 {
  var point = cut.middle()
  while depth_inside(cut.outline(), point) > 0.0 { point.y += step }
  point.y
}

test "the shell above any level cut over the post slumps, and more for a larger cut" (
  cutter: Cutter,
  x: OverThePost,
  y: Down,
  size: CutSize,
) {
  cut = Cut { cutter, x, y, size }
  (across, upper, lower) = (F64(x), lip_of(cut, -1.0), lip_of(cut, 1.0))
  sag = last_sag([cut])
  slump = drop_at(sag, across, upper)
  expect slump > drop_at(last_sag([]), across, upper) + 0.4
  expect slump > drop_at(sag, across, lower) + 0.7
  if size > 2 {
    expect slump > drop_at(last_sag([cut.sized(size - 2)]), across, upper)
  }
}

test "whatever is carved, the shell that sinks least is on the post" (all: [Cut; 12], count: u8) {
  drops = last_sag(all[..count % 13]).drops
  least = drops.find_min_by(drop => drop) else panic("no knots")
  expect y_of(least) == 70 and x_of(least).abs() < 30
}

test "whatever is carved, no part of the face rises overnight" (all: [Cut; 12], count: u8) {
  sags = age(Shell(all[..count % 13]))
  for day in 1..=last_day {
    for knot in 0..knot_count {
      if y_of(knot) <= 55 { expect sags[day].drops[knot] >= sags[day - 1].drops[knot] }
    }
  }
}

test "another cut never stiffens a spring or adds weight" (cuts: [Cut; 4]) { expect_weakened(cuts) }

test "a cut across a fallen piece stiffens no spring and adds no weight" {
  expect_weakened([
    Cut { cutter: :slot, size: 1 },
    Cut { cutter: :slot, y: 6, turn: 6, size: 6 },
    Cut { cutter: :smile, y: 19, turn: 9, size: 6 },
    Cut { cutter: :fangs, y: 9, turn: 9, size: 9 },
  ])
}

fn expect_weakened(cuts: [Cut]) {
  (before, after) = (Mesh(Shell(cuts[..cuts.size - 1])), Mesh(Shell(cuts)))
  for knot in 0..knot_count {
    expect after.upright_springs[knot] <= before.upright_springs[knot]
    expect after.level_springs[knot] <= before.level_springs[knot]
    expect after.masses[knot] <= before.masses[knot]
  }
}

test "a cut in the hole that a piece has left doesn't move the shell" {
  expect last_sag(ring + [Cut { cutter: :circle, size: 4 }]) == last_sag(ring)
}

test "the middle of a fallen piece neither weighs on the mesh nor props it" {
  (mesh, middle) = (Mesh(Shell(ring)), knot_count / 2)
  expect x_of(middle) == 0 and y_of(middle) == 0 and mesh.masses[middle] == 0.0
  expect mesh.upright_springs[middle] == upright_stiffness * upright_share_in_opening
  expect mesh.level_springs[middle] == level_stiffness * level_share_in_opening
}

// The next two are where "less support, more slump" stops. A real pumpkin does the same.

test "a bridge sinks less once it's cut from the cheek that was dragging it down" {
  bridge = [Cut { cutter: :slot, y: -10, size: 9 }, Cut { cutter: :slot, y: 12, size: 9 }]
  joined = last_sag(bridge)
  freed = last_sag(bridge + [Cut { cutter: :slot, x: 30, turn: 18, size: 1 }])
  expect drop_at(joined, 25.0, 1.0).is_near(17.0, 0.1)
  expect drop_at(freed, 25.0, 1.0).is_near(16.1, 0.1)

  // The cheek's side of the new cut was already lower, and now sinks further.
  expect drop_at(joined, 25.0, 1.0) < drop_at(joined, 35.0, 1.0) < drop_at(freed, 35.0, 1.0)
}

test "a cut in the cheek takes away the weight that hung from the shell above it" {
  sag = last_sag([Cut { cutter: :circle, x: 54, y: -18, size: 9 }])
  expect drop_at(sag, 54.0, -34.0) < drop_at(last_sag([]), 54.0, -34.0) - 0.5
}

test "mirrored cuts give a mirrored sag" (cut: Cut) {
  (sag, mirrored) = (last_sag([cut]), last_sag([cut.mirrored()]))
  for x in [-50.0, -12.5, 33.0] {
    expect drop_at(sag, x, 0.0).is_near(drop_at(mirrored, -x, 0.0), 0.01)
  }
}

test "the shell never passes through itself" (cuts: [Cut; 6]) { expect_uncrushed(cuts) }

// A search found these, which press harder on the shell over the post than generated cuts do.
test "the shell doesn't pass through itself under the cuts that crush it most" {
  expect_uncrushed([
    Cut { cutter: :fangs, x: 7, y: 40, turn: -7, size: 7 },
    Cut { cutter: :triangle, x: 11, y: 25, size: 7 },
  ])
}

fn expect_uncrushed(cuts: [Cut]) {
  for sag in age(Shell(cuts)) {
    for upper in 0..knot_count - knots_across {
      expect sag.drops[upper] - sag.drops[upper + knots_across] < F64(spacing)
    }
  }
}
