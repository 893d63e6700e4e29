// A hint gives away one of the champion's cuts, and shows until that cut has been made.
import ../rules/cutters { Cut }
import ./blind
import ./calendar
import ./workshop

var asked_for: Cut? = none

pub live next = if blind.phase == :under_way {
  none
} else {
  workshop.round.next_hint(workshop.bench.cuts)
}

pub live shown = if @asked_for == @next { @next } else { none }

pub fn ask() {
  @asked_for = @next
  calendar.go_to(0)
  Window.scroll_into_view("stage")
}

pub fn forget() { @asked_for = none }
