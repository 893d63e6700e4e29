// A blind round's five pumpkins, and what they let the player see.
import widgets/toasts
import ../rules/blind_contest { blind_rounds }
import ../rules/cutters { Cut }
import ../rules/judge { score }
import ../rules/shelf { Entry, Shelf }
import ./shelves
import ./workshop

// While this tab waits for a verdict, this is that round's id, and its shelf from before the call.
var awaited: (Text, Shelf)? = none

pub live entered = shelves.shelf_in(workshop.round.id)

// Whatever could give a mark away comes from here, and not from `entered`.
pub live marked = marked_in(workshop.round.id)

pub fn marked_in(id: Str) -> Shelf {
  if @awaited is some((round, before)) and round == id { before } else { shelves.shelf_in(id) }
}

// While this holds, nothing on the page may depend on how the cuts on the bench would sag.
pub live is_on = workshop.round.is_blind() and not @marked.has_ended()

pub live are_days_shut = workshop.round.is_blind() and not @entered.opens_days(workshop.bench.cuts)

// A numbered round that has ended leads to the lowest that hasn't, and a dare leads nowhere.
pub live next_round = if workshop.round.kind is :blind_round(_) and not @is_on {
  blind_rounds.first_where(round => not marked_in(round.id).has_ended())
} else {
  none
}

// Uses a pumpkin on these cuts, and hides its mark. If it can't, it says why and returns false.
pub fn enter(offered: [Cut]) -> Bool {
  (id, before) = (workshop.round.id, @entered)
  if workshop.bench.cuts != offered or not before.can_enter(offered) {
    toasts.show("Another tab has played this round since, so no pumpkin was used.", kind: :warning)
    return false
  }

  if not shelves.enter_pumpkin(id, Entry { cuts: offered, mark: score(workshop.marks) }) {
    toasts.show("This browser wouldn't save the pumpkin, so it wasn't entered.", kind: :error)
    return false
  }

  @awaited = (id, before)
  true
}

pub fn show_mark() { @awaited = none }

// Makes an entered pumpkin's cuts the player's, and puts it on the card.
pub fn choose(index: Int) {
  entry = @marked.entries.get(index) else return
  workshop.start_from(entry.cuts)
  shelves.put_on_card(workshop.round.id, index)
}
