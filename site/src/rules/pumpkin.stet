// A carved pumpkin, with all of its days.
import ./cutters { Cut }
import ./geometry { Outline }
import ./mesh { Day, Sag, age, last_day }
import ./shell { Shell }
import ./tracing

// Its outlines are those of the fresh shell. A day's sag says where they've got to.
pub type Pumpkin {
  pub readonly openings: List<Outline>,
  pub readonly sags: List<Sag>,
  pub readonly shell: Shell,
}
  claim @sags.size == last_day + 1

pub fn Pumpkin.new(cuts: [Cut]) -> Pumpkin {
  // Any cuts at all may arrive, from a link or from storage.
  claim never panics

  aged(Shell(cuts))
}

fn aged(take shell: Shell) -> Pumpkin {
  Pumpkin { openings: tracing.openings(shell), sags: age(shell), shell }
}

// The openings that show on a day. The page draws these outlines, and the judge measures them.
pub fn Pumpkin.face_on(self, day: Day) -> List<Outline> { @face_under(@sags[day]) }

pub fn Pumpkin.face_under(self, sag: Sag) -> List<Outline> {
  @openings.map(outline => sag.moved_outline(outline))
}

// The sag at a time that may lie between two days.
pub fn Pumpkin.sag_at(self, time: F64) -> Sag {
  day = time.floor().to_int_clamped(0, last_day)
  if day == last_day { @sags[day] } else { @sags[day].toward(@sags[day + 1], time - F64(day)) }
}

// The same cuts give the same face on the same day, in whatever order they're made, and however
// often each is repeated.
pub proof fn same_cuts_same_face(cuts: [Cut], others: [Cut], day: Day) {
  require every cut in cuts { others.has(cut) }
  require every cut in others { cuts.has(cut) }
  claim if Pumpkin(cuts) returns one and Pumpkin(others) returns other {
    identical(one.face_on(day), other.face_on(day))
  }

  // Everything about a pumpkin is worked out from its shell.
  shell.same_cuts_same_shell(cuts, others)
}
