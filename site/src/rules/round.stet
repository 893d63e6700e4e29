// One round of the contest.
import ./bench { Bench }
import ./cutters { Cut, Cutter }
import ./judge { Portrait }
import ./mesh { Day, last_day }
import ./pumpkin { Pumpkin }

pub const free_cut_limit = 12

// The portraits are drawn from a real carving, the champion's, so every round can be won.
pub data Round {
  // Saved work is filed under this, so it mustn't change.
  key id: Text,
  name: Text,
  brief: Text,
  champion: List<Cut>,
  days: List<Day> = [last_day],
  // The round begins with this many of the champion's cuts already made.
  head_start: Size = 0,
  // The first night's portrait also has these cuts, which would spoil the later face. So the round
  // can't be won outright by tracing that portrait.
  decoys: List<Cut> = [],
} where head_start <= champion.size

// A round with no portraits is for carving whatever one likes.
pub fn Round.is_free(self) -> Bool { @days.is_empty() }

pub fn Round.portraits(self) -> List<Portrait> {
  (first, later) = (Pumpkin(@champion + @decoys), Pumpkin(@champion))
  @days.map(day => Portrait {
    day,
    face: if day == 0 { first.face_on(0) } else { later.face_on(day) },
  })
}

// The player gets the cutters that the champion used, and one cut to spare.
pub fn Round.cutters(self) -> List<Cutter> {
  Cutter.all.filter(cutter => @is_free() or @champion.any(cut => cut.cutter == cutter))
}

pub fn Round.cut_limit(self) -> Size {
  if @is_free() { free_cut_limit } else { @champion.size + 1 }
}

pub fn Round.bench_with(self, cuts: [Cut]) -> Bench { Bench(@cutters(), @cut_limit(), cuts) }

pub fn Round.first_cuts(self) -> List<Cut> { @champion[..@head_start] }

// The first of the champion's cuts that this carving hasn't made.
pub fn Round.next_hint(self, cuts: [Cut]) -> Cut? {
  @champion.first_where(wanted => not cuts.any(cut => cut.is_same_hole(wanted)))
}
