// What a saved picture shows and says, and when there may be one.
import ./cutters { Cut }
import ./geometry { Outline }
import ./judge { marks }
import ./mesh { Day, Sag, day_name }
import ./pumpkin { Pumpkin }
import ./round { Round }
import ./shelf { Shelf }
import ./shell

const days_shown: List<Day> = [0, 5, 10]

// The pumpkin on one day.
pub data Panel { day: Day, sag: Sag, face: List<Outline> }

// The painter is given nothing else, so nothing else on the page can get into a picture.
pub data Picture { panels: List<Panel>, round_name: Text, marks: List<Text> }

pub fn Picture.new(round: Round, cuts: [Cut]) -> Picture {
  claim never panics
  claim result.panels.map(panel => panel.day) == [0, 5, 10]
  claim every panel in result.panels { identical(panel.face, Pumpkin(cuts).face_on(panel.day)) }
  claim result.round_name == round.name and result.marks.size == round.days.size
  claim every at, day in round.days {
    result.marks[at] == "{day_name(day)}: {marks(Pumpkin(cuts), round.portraits())[at]}%"
  }

  carved = Pumpkin(cuts)
  earned = marks(carved, round.portraits())
  Picture {
    panels: days_shown.map(day => Panel { day, sag: carved.sags[day], face: carved.face_on(day) }),
    round_name: round.name,
    marks: List.filled_by(earned.size, at => "{day_name(round.days[at])}: {earned[at]}%"),
  }
}

// A picture shows how cuts sag and what they score, so in a blind round it has to wait for their
// mark. `marked` is the round's shelf, without any pumpkin that's still with the judge.
pub fn can_picture(round: Round, cuts: [Cut], marked: Shelf) -> Bool {
  claim if cuts.is_empty() { not result } else if round.kind == :ordinary { result }
  claim if not cuts.is_empty() and round.kind != :ordinary {
    result == (marked.has_ended() or marked.find(cuts) is not none)
  }

  not cuts.is_empty() and (not round.is_blind() or marked.opens_days(cuts))
}

// The same cuts give the same picture, in any order and with any repeats.
pub proof fn same_cuts_same_picture(round: Round, cuts: [Cut], others: [Cut]) {
  require every cut in cuts { others.has(cut) }
  require every cut in others { cuts.has(cut) }
  claim if Picture(round, cuts) returns one and Picture(round, others) returns other {
    identical(one, other)
  }

  shell.same_cuts_same_shell(cuts, others)
}

// Until a blind round ends, there's no picture but that of a pumpkin which has been spent.
pub proof fn pictures_give_nothing_away(round: Round, cuts: [Cut], marked: Shelf) {
  require round.kind != :ordinary and not marked.has_ended() and can_picture(round, cuts, marked)
  claim marked.find(cuts) is some(index)
    and if Picture(round, cuts) returns saved
        and Picture(round, marked.entries[index].cuts) returns entered {
          identical(saved, entered)
        }

  if marked.find(cuts) is some(index) {
    same_cuts_same_picture(round, cuts, marked.entries[index].cuts)
  }
}
