// The pieces of shell that are seen tumbling away. They're only for show, since a piece stops being
// part of the pumpkin the moment that it's cut off.
import ../rules/geometry { Outline }
import ./workshop

pub var pieces: List<Outline> = []
pub var seconds = 0.0

const seconds_to_fall = 0.8

var seen_round = workshop.round.id
var seen_pumpkin = workshop.carved

task watch {
  restart on workshop.carved

  if @seen_round != workshop.round.id {
    @pieces = []
  } else {
    fallen = workshop.carved.pieces_dropped_since(@seen_pumpkin)
    if not fallen.is_empty() { tumble(fallen) }
  }

  @seen_round = workshop.round.id
  @seen_pumpkin = workshop.carved
}

action tumble(fallen: List<Outline>) {
  restart if running

  if Window.matches_media("(prefers-reduced-motion)") { return }
  @pieces = fallen
  @seconds = 0.0
  start = await Window.next_frame()
  while @seconds < seconds_to_fall {
    now = await Window.next_frame()
    @seconds = (now - start) / 1000.0
  }

  @pieces = []
}
