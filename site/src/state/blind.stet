// A blind round's five pumpkins, and what they let the player see.
import widgets/toasts
import ../rules/blind_contest { blind_rounds }
import ../rules/cutters { Cut }
import ../rules/judge { score }
import ../rules/shelf { Entry, Shelf }
import ./shelves
import ./workshop

// While a blind round is under way, nothing on the page may depend on how the cuts on the bench
// would sag. It has only ended once the last mark has been shown.
pub type Phase = not_blind | under_way | ended

// This tab has entered a pumpkin in this round, and hasn't yet shown its mark.
data Wait { round_id: Text, shelf_before: Shelf }

var waiting: Wait? = none

// The open round's shelf, without any pumpkin that's still with the judge. It's the only shelf that
// other modules can get, so they can't give a mark away by reading the wrong one.
pub live marked = marked_in(workshop.round.id)

pub fn marked_in(id: Str) -> Shelf {
  if @waiting is some(wait) and wait.round_id == id { return wait.shelf_before }
  shelves.shelf_in(id)
}

// These count a pumpkin as soon as it's entered, but don't pass on its mark.
live with_hidden_mark = shelves.shelf_in(workshop.round.id)
pub live entered_cuts = @with_hidden_mark.entries.map(entry => entry.cuts)
pub live pumpkins_left = @with_hidden_mark.pumpkins_left()
pub live are_cuts_entered = @with_hidden_mark.find(workshop.bench.cuts) is not none
pub live can_enter = @with_hidden_mark.can_enter(workshop.bench.cuts)

pub live are_days_shut =
  workshop.round.is_blind() and not @with_hidden_mark.opens_days(workshop.bench.cuts)

pub fn pumpkins_used_in(id: Str) -> Int { shelves.shelf_in(id).entries.size }

pub live phase: Phase = if not workshop.round.is_blind() {
  :not_blind
} else if @marked.has_ended() {
  :ended
} else {
  :under_way
}

// A numbered round that has ended leads to the lowest that hasn't, and a dare leads nowhere.
pub live next_round = if workshop.round.kind is :blind_round(_) and @phase == :ended {
  blind_rounds.first_where(round => not marked_in(round.id).has_ended())
} else {
  none
}

// Uses a pumpkin on these cuts, and hides its mark. If it can't, it says why and returns false.
pub fn enter(offered: [Cut]) -> Bool {
  wait = Wait { round_id: workshop.round.id, shelf_before: @with_hidden_mark }
  if workshop.bench.cuts != offered or not @can_enter {
    toasts.show("Another tab has played this round since, so no pumpkin was used.", kind: :warning)
    return false
  }

  if not shelves.enter_pumpkin(wait.round_id, Entry {
    cuts: offered,
    mark: score(workshop.marks),
  }) {
    toasts.show("This browser wouldn't save the pumpkin, so it wasn't entered.", kind: :error)
    return false
  }

  @waiting = wait
  true
}

pub fn show_mark() { @waiting = none }

// Makes an entered pumpkin's cuts the player's, and puts it on the card.
pub fn choose(index: Int) {
  entry = @marked.entries.get(index) else return
  workshop.start_from(entry.cuts)
  shelves.put_on_card(workshop.round.id, index)
}
