// What a saved picture shows and says, and when there may be one.
import ./cutters { Cut }
import ./geometry { Outline }
import ./judge { marks }
import ./mesh { Day, Sag, day_name }
import ./pumpkin { Pumpkin }
import ./round { Round }
import ./shelf { Shelf }
import ./shell

const days_shown: List<Day> = [0, 5, 10]

// The pumpkin on one day.
pub data Panel { day: Day, sag: Sag, face: List<Outline> }

pub fn panels_of(cuts: [Cut]) -> List<Panel> {
  claim never panics
  claim result.map(panel => panel.day) == [0, 5, 10]
  claim every panel in result { identical(panel.face, Pumpkin(cuts).face_on(panel.day)) }

  carved = Pumpkin(cuts)
  days_shown.map(day => Panel { day, sag: carved.sags[day], face: carved.face_on(day) })
}

pub data Caption { title: Text, round_name: Text, marks: Text }

pub fn Caption.new(round: Round, cuts: [Cut]) -> Caption {
  claim result.round_name == round.name and result.marks == marks_in_words(round, cuts).join(", ")

  Caption {
    title: "Carve for Next Week",
    round_name: round.name,
    marks: marks_in_words(round, cuts).join(", "),
  }
}

fn marks_in_words(round: Round, cuts: [Cut]) -> List<Text> {
  claim result.size == round.days.size
  claim every at, day in round.days {
    result[at] == "{day_name(day)}: {marks(Pumpkin(cuts), round.portraits())[at]}%"
  }

  earned = marks(Pumpkin(cuts), round.portraits())
  List.filled_by(earned.size, at => "{day_name(round.days[at])}: {earned[at]}%")
}

// A picture shows how cuts sag and what they score, so in a blind round it has to wait for their
// mark. `marked` is the round's shelf, without any pumpkin that's still with the judge.
pub fn can_picture(round: Round, cuts: [Cut], marked: Shelf) -> Bool {
  claim if cuts.is_empty() { not result } else if round.kind == :ordinary { result }
  claim if not cuts.is_empty() and round.kind != :ordinary {
    result == (marked.has_ended() or marked.find(cuts) is not none)
  }

  not cuts.is_empty() and (not round.is_blind() or marked.opens_days(cuts))
}

spec fn give_same_picture(round: Round, cuts: [Cut], others: [Cut]) -> Bool {
  (if panels_of(cuts) returns these and panels_of(others) returns those { identical(these, those) })
    and (if Caption(round, cuts) returns one and Caption(round, others) returns other {
      one == other
    })
}

// The same cuts give the same picture, in any order and with any repeats.
pub proof fn same_cuts_same_picture(round: Round, cuts: [Cut], others: [Cut]) {
  require every cut in cuts { others.has(cut) }
  require every cut in others { cuts.has(cut) }
  claim give_same_picture(round, cuts, others)

  shell.same_cuts_same_shell(cuts, others)
}

// Until a blind round ends, there's no picture but that of a pumpkin which has been spent.
pub proof fn pictures_give_nothing_away(round: Round, cuts: [Cut], marked: Shelf) {
  require round.kind != :ordinary and not marked.has_ended() and can_picture(round, cuts, marked)
  claim marked.find(cuts) is some(index)
    and give_same_picture(round, cuts, marked.entries[index].cuts)

  if marked.find(cuts) is some(index) {
    same_cuts_same_picture(round, cuts, marked.entries[index].cuts)
  }
}
