import ../testing/records { expect_recorded, summary_of }
import ./blind_contest { blind_rounds }
import ./geometry { Outline }
import ./judge { Portrait, marks, score }
import ./pumpkin { Pumpkin }
import ./sheet { Sheet }

fn score_of(round: Round, cuts: [Cut]) -> Int { score(marks(Pumpkin(cuts), round.portraits())) }

// The blind rounds have to be as fair as the eight. A test that ages all 108 pumpkins needs a
// longer time limit.
const judged: List<Round> = rounds + blind_rounds

expect Set.of(judged.map(round => round.id)).size == judged.size

// Saved ids are read in small letters.
expect (judged + [own_patch]).all(round => round.id == round.id.lower_ascii())

test "each round leads to the next, the last to the player's own patch, and a dare nowhere" {
  for index in 1..rounds.size { expect round_after(rounds[index - 1]) == rounds[index] }
  expect round_after(rounds[rounds.size - 1]) == own_patch
  expect round_after(Round { ..rounds[0], id: "dare-010436282405" }) is none
}

// Saved cuts and ribbons are filed under a round's id, and were made for its portraits.
const recorded_rounds: Str = embed "recorded/rounds.txt"

const recorded_blind_rounds: Str = embed "recorded/blind_rounds.txt"

fn round_lines(listed: [Round]) -> List<Text> {
  listed.flat_map(round => {
    cutters = round.cutters().map(cutter => cutter.name).sorted().join(", ")
    ["{round.id}: {round.first_cuts().size} of {round.cut_limit()} cuts made, with {cutters}"]
      + round.portraits().map(it => "{round.id} on day {it.day}: {summary_of(it.face)}")
  })
}

test "each round has the id, the cutters, the limit and the portraits that it always has" {
  set_time_limit(120s)
  expect_recorded(round_lines(rounds + [own_patch]), recorded_rounds)
  expect_recorded(round_lines(blind_rounds), recorded_blind_rounds)
}

test "the champion's cuts win the blue ribbon" {
  set_time_limit(120s)
  for round in judged { expect score_of(round, round.champion) >= 88 }
}

test "following the hints wins the blue ribbon, within the round's limit" {
  set_time_limit(120s)
  for round in judged {
    var bench = round.bench_with(round.first_cuts())
    for _ in 0..round.cut_limit() {
      hint = round.next_hint(bench.cuts) else break
      bench.pick_up(hint.cutter)
      bench.adjust(hint)
      bench.stamp(hint.middle())
    }

    expect round.next_hint(bench.cuts) is none and score_of(round, bench.cuts) >= 88
  }
}

test "no round begins with a ribbon, and every cut is needed for the blue" {
  set_time_limit(120s)
  for round in judged {
    expect score_of(round, round.first_cuts()) < 60
    for index in 0..round.champion.size {
      expect score_of(round, round.champion[..index] + round.champion[index + 1..]) < 88
    }
  }
}

test "the face matches the last portrait only after it has sagged" {
  set_time_limit(120s)
  for round in judged {
    last = round.portraits().last() else panic("no portrait")
    expect last.day == 10
    expect marks(Pumpkin(round.champion), [Portrait { ..last, day: 0 }])[0] < 40
  }
}

test "tracing the last portrait onto a fresh pumpkin wins nothing" {
  set_time_limit(120s)
  for round in judged {
    sag = Pumpkin(round.champion).sags[10]
    traced = round.champion.map(cut => {
      place = sag.moved(cut.middle())
      cut.moved_to(place.x.to_int_clamped(), place.y.to_int_clamped())
    })

    expect score_of(round, traced) < 60
  }
}

test "a hand that slips by a grain still wins a ribbon" {
  set_time_limit(120s)
  for round in judged {
    expect score_of(round, round.champion.map(cut => cut.moved_to(cut.x + 1, cut.y + 1))) >= 60
  }
}

test "a circle in the hole of round 5's mouth costs nothing, and moves no square on any day" {
  howl = rounds[4]
  recut = howl.champion + [Cut { cutter: :circle, y: 16, size: 7 }]
  expect score_of(howl, howl.champion) == 100 and score_of(howl, recut) == 100
  (before, after) = (Pumpkin(howl.champion), Pumpkin(recut))
  for day in 0..=10 {
    expect Sheet(after.face_on(day)) == Sheet(before.face_on(day))
  }
}

test "an exact copy of a first night that has decoys misses the blue ribbon" {
  tricks = rounds.filter(round => not round.decoys.is_empty())
  expect not tricks.is_empty()
  for round in tricks {
    day_marks = marks(Pumpkin(round.champion + round.decoys), round.portraits())
    expect day_marks[0] == 100 and day_marks[1] < 88
  }
}

// Halfway between the lips, at this distance across.
fn mouth_height(face: [Outline], x: F64) -> F64 {
  edges = face.flat_map(outline => outline.filter(point => (point.x - x).abs() < 1.0))
  lips = edges.map(point => point.y).filter(y => y > 20.0)
  ((lips.min() else panic("no mouth")) + (lips.max() else panic("no mouth"))) / 2.0
}

test "a grin's corners are up on the first night, and down on the last" {
  for round in rounds.filter(round => round.days == [0, 10]) {
    [first, last] = round.portraits() else panic("two portraits")
    expect mouth_height(first.face, 42.0) < mouth_height(first.face, 10.0) - 4.0
    expect mouth_height(last.face, 42.0) > mouth_height(last.face, 10.0) + 2.0
  }
}
