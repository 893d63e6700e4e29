// One round of the contest.
import ./bench { Bench }
import ./cutters { Cut, Cutter }
import ./judge { Portrait, marks }
import ./mesh { Day, last_day }
import ./pumpkin { Pumpkin }

pub const free_cut_limit = 12

pub type Kind = ordinary | blind_round(number: Int) | blind_dare

// The portraits are drawn from a real carving, the champion's, so every round can be won.
pub data Round {
  // Saved work is filed under this, so it mustn't change.
  key id: Text,
  name: Text,
  brief: Text,
  champion: List<Cut>,
  days: List<Day> = [last_day],
  // The round begins with this many of the champion's cuts already made.
  head_start: Size = 0,
  // The first night's portrait also has these cuts, which would spoil the later face. So the round
  // can't be won outright by tracing that portrait.
  decoys: List<Cut> = [],
  kind: Kind = :ordinary,
} where head_start <= champion.size

// A round with no portraits is for carving whatever one likes.
pub fn Round.is_free(self) -> Bool { @days.is_empty() }

pub fn Round.is_blind(self) -> Bool { @kind != :ordinary }

pub fn Round.portraits(self) -> List<Portrait> {
  claim never panics
  claim result.map(portrait => portrait.day) == @days

  (first, later) = (Pumpkin(@champion + @decoys), Pumpkin(@champion))
  @days.map(day => Portrait {
    day,
    face: if day == 0 { first.face_on(0) } else { later.face_on(day) },
  })
}

// The player gets the cutters that the champion used, and one cut to spare.
pub fn Round.cutters(self) -> List<Cutter> {
  claim every cutter: Cutter {
    result.has(cutter) == (@days.is_empty() or any cut in @champion { cut.cutter == cutter })
  }

  Cutter.all.filter(cutter => @is_free() or @champion.any(cut => cut.cutter == cutter))
}

pub fn Round.cut_limit(self) -> Size {
  // This has its own 12, since that's the most that a dare's link can carry.
  claim result == if @days.is_empty() { 12 } else { @champion.size + 1 }

  if @is_free() { free_cut_limit } else { @champion.size + 1 }
}

pub fn Round.bench_with(self, cuts: [Cut]) -> Bench {
  claim result.cutters == @cutters() and result.limit == @cut_limit()

  claim if cuts.size <= result.limit and every cut in cuts { result.cutters.has(cut.cutter) } {
    result.cuts == cuts
  }

  // The round's own rules never keep a player from its champion's carving.
  claim if not @is_free() and cuts == @champion { result.cuts == cuts }

  Bench(@cutters(), @cut_limit(), cuts)
}

pub fn Round.first_cuts(self) -> List<Cut> { @champion[..@head_start] }

// The first of the champion's cuts that this carving hasn't made.
pub fn Round.next_hint(self, cuts: [Cut]) -> Cut? {
  claim if result is some(hint) { @champion.has(hint) and not cuts.has(hint) }
  claim (result is none) == every wanted in @champion {
    any cut in cuts { cut.is_same_hole(wanted) }
  }

  @champion.first_where(wanted => not cuts.any(cut => cut.is_same_hole(wanted)))
}

// Without decoys, the champion's cuts get full marks. So every dare can be won.
pub proof fn the_champion_wins(round: Round) {
  require round.decoys.is_empty()
  claim if round.portraits() returns portraits
      and Pumpkin(round.champion) returns pumpkin
      and marks(pumpkin, portraits) returns day_marks {
    every day_mark in day_marks { day_mark == 100 }
  }
}
