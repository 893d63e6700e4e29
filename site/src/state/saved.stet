// The player's progress, which the browser keeps and all of its tabs share.
import storage
import ../rules/cutters { Cut }
import ../rules/judge { Percent }
import ../rules/progress { Progress }
import ./shelves
import ./workshop

live slot = storage.slot(
  "progress",
  Progress(),
  from_text: Progress.from_text,
  on.outside_change: workshop.catch_up(),
)

pub live so_far = @slot.value

// A tab that's frozen, or kept for Back, doesn't hear of the others' saves. This takes up any that
// it missed, which may replace what's on the bench.
pub fn read_again() {
  @slot.read_again()
  shelves.read_again()
}

pub fn keep_cuts(id: Str, cuts: [Cut]) { @slot.change(it => it.keep_cuts(id, cuts)) }

pub fn keep_score(id: Str, points: Percent) { @slot.change(it => it.keep_score(id, points)) }
