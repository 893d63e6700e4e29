// The pumpkins that have been entered in one blind round.
import json { Json }
import ./cutters { Cut }
import ./judge { Percent, Ribbon }
import ./mesh { Day }
import ./pumpkin { Pumpkin }

pub const pumpkins_a_round = 5

pub data Entry { cuts: List<Cut>, mark: Percent }
Entry is Json

pub type Shelf {
  pub readonly entries: List<Entry> = [],
  // This is the one that was last entered or chosen.
  pub readonly on_card: Size? = none,
}
  // There's never a sixth pumpkin, one after a blue ribbon, or two with the same cuts. This file's
  // claims have their own 5 and 88, so that a change to either constant is refused.
  claim @entries.size <= 5
  // allow(slow-guard): a shelf has five pumpkins at most.
  claim every later in 0..@entries.size {
    every earlier in 0..later {
      @entries[earlier].mark < 88 and not are_same(@entries[earlier].cuts, @entries[later].cuts)
    }
  }
  claim if @on_card is some(index) { index < @entries.size } else { @entries.is_empty() }
  // A pumpkin that's been entered is never lost or changed.
  claim every method { keeps_entries(old self, self) }

pub Shelf is Json { is_saved = true }

pub spec fn keeps_entries(before: Shelf, after: Shelf) -> Bool {
  every index, entry in before.entries { after.entries.get(index) == entry }
}

// Neither the order of the cuts nor a repeat makes another carving.
spec fn are_same(cuts: [Cut], others: [Cut]) -> Bool {
  (every cut in cuts { others.has(cut) }) and (every cut in others { cuts.has(cut) })
}

pub fn Shelf.new() -> Shelf { Shelf {} }

pub fn Shelf.pumpkins_left(self) -> Int { pumpkins_a_round - @entries.size }

// The mark that gives the round's ribbon.
pub fn Shelf.best(self) -> Percent {
  claim every entry in @entries { entry.mark <= result }
  claim if @entries.is_empty() {
    result == 0
  } else {
    any entry in @entries { entry.mark == result }
  }

  @entries.map(entry => entry.mark).max() else 0
}

pub fn Shelf.has_ended(self) -> Bool {
  claim result == (@entries.size == 5 or any entry in @entries { entry.mark >= 88 })

  @pumpkins_left() == 0 or @best() >= Ribbon.blue.needs
}

// Which pumpkin has these cuts.
pub fn Shelf.find(self, cuts: [Cut]) -> Int? {
  claim if result is some(index) { @entries.get(index) is some(it) and are_same(it.cuts, cuts) }
  claim if result is none {
    every entry in @entries { not are_same(entry.cuts, cuts) }
  }

  @entries.find_where(
    entry => entry.cuts.all(cut => cuts.has(cut)) and cuts.all(cut => entry.cuts.has(cut))
  )
}

// Whether the player may see these cuts sag.
pub fn Shelf.opens_days(self, cuts: [Cut]) -> Bool {
  claim result == (@has_ended() or any entry in @entries { are_same(entry.cuts, cuts) })

  @has_ended() or @find(cuts) is not none
}

pub fn Shelf.can_enter(self, cuts: [Cut]) -> Bool {
  claim result
    == (not cuts.is_empty()
      and not @has_ended()
      and every entry in @entries { not are_same(entry.cuts, cuts) })

  not cuts.is_empty() and not @has_ended() and @find(cuts) is none
}

// Returns false if the pumpkin is refused.
pub fn Shelf.enter(edit self, entry: Entry) -> Bool {
  claim result == old @can_enter(entry.cuts)
  claim if result {
    @entries == old @entries + [entry] and @on_card == old @entries.size
  }

  claim result or identical(self, old self)

  if not @can_enter(entry.cuts) { return false }
  @on_card = @entries.size
  @entries.push(entry)
  true
}

// Returns false if there's no such pumpkin.
pub fn Shelf.choose(edit self, index: Int) -> Bool {
  claim @entries == old @entries
  claim result == (0 <= index < @entries.size)
  claim @on_card == if result { some(index) } else { old @on_card }

  if not (0 <= index < @entries.size) { return false }
  @on_card = index
  true
}

// Until the round ends, open days show no face but one that a pumpkin has been spent on.
pub proof fn open_days_give_nothing_away(shelf: Shelf, cuts: [Cut], day: Day) {
  require shelf.opens_days(cuts) and not shelf.has_ended()
  claim shelf.find(cuts) is some(index)
    and if Pumpkin(cuts) returns shown and Pumpkin(shelf.entries[index].cuts) returns entered {
      identical(shown.face_on(day), entered.face_on(day))
    }

  if shelf.find(cuts) is some(index) {
    pumpkin.same_cuts_same_face(cuts, shelf.entries[index].cuts, day)
  }
}
