// contest.tests holds these rounds to the same standard as the eight. A test that ages all 100
// pumpkins needs a longer time limit.
import ./geometry { bounds, depth_inside }
import ./judge { marks }
import ./pumpkin { Pumpkin }
import ./rubble { Rubble }
import ./sheet { Sheet, square_count }
import ./shell { Shell }

test "there are 100 blind rounds, each with one portrait, and the later ones have more cuts" {
  expect blind_rounds.size == 100
  for index, round in blind_rounds {
    expect round.id == "blind-{index + 1}" and round.kind == :blind_round(index + 1)
    expect round.champion.size == 3 + index / 25 and round.days == [10]
    expect round.decoys.is_empty() and round.first_cuts().is_empty()

    // More would take a second row on a phone.
    expect round.cutters().size <= 4
  }
}

test "each blind portrait has an eye on either side, above a mouth" {
  set_time_limit(120s)
  for round in blind_rounds {
    pumpkin = Pumpkin(round.champion)
    boxes = pumpkin.face_on(10).map(outline => bounds(outline))
    [left, right] = round.champion[..2].map(eye => {
      is_its_opening = pumpkin.openings.map(outline => depth_inside(outline, eye.middle()) > 0.0)
      boxes[is_its_opening.find(true) else panic("no eye")]
    }) else panic("two eyes")

    mouth = boxes.max_by(box => box.1.y.to_int_clamped()) else panic("no mouth")
    expect left.1.x < 0.0 < right.0.x and mouth.0.x < 0.0 < mouth.1.x
    expect max(left.1.y, right.1.y) < mouth.0.y

    // None of them has sagged shut.
    for (low, high) in [left, right, mouth] { expect high.y - low.y > 5.0 }
  }
}

test "some of the later blind rounds are lopsided, and some need a piece to fall" {
  set_time_limit(120s)
  lopsided = blind_rounds.map(
    round => not round.champion.all(
      cut => round.champion.any(it => it.is_same_hole(cut.mirrored()))
    )
  )
  falls = blind_rounds.map(round => Rubble(Shell([]), Shell(round.champion)).is_in.has(true))
  expect lopsided.count(it => it) == 34 and lopsided.find(true) == 9
  expect falls.count(it => it) == 24 and falls.find(true) == 30
}

test "no blind round's own cuts win any ribbon in another" {
  set_time_limit(120s)

  // A round's own cuts make its portrait, so it's enough to compare the portraits.
  sheets = blind_rounds.map(round => Sheet(round.portraits()[0].face).is_open)
  open = sheets.map(sheet => List.filled_by(square_count, it => it).filter(it => sheet[it]))
  for later in 0..100 {
    for earlier in 0..later {
      both = open[earlier].count(square => sheets[later][square])
      expect 100 * both / (open[earlier].size + open[later].size - both) < 60
    }
  }
}

test "a blind round's blue ribbon takes all of its cuts, and no smaller selection wins it" {
  set_time_limit(120s)
  for round in blind_rounds[25 * each(0..4)..][..25] {
    portraits = round.portraits()
    var selections: List<List<Cut>> = [[]]
    for cut in round.champion { selections += selections.map(cuts => cuts + [cut]) }
    for cuts in selections {
      mark = marks(Pumpkin(cuts), portraits)[0]
      expect if cuts == round.champion { mark == 100 } else { mark < 88 }
    }
  }
}
