// The pieces of shell that are seen tumbling away. They're only for show, since a piece stops being
// part of the pumpkin the moment that it's cut off.
import ../rules/rubble { Piece, Rubble }
import ./workshop

pub data Fall { rubble: Rubble, pieces: List<Piece>, start: F64 }

pub var falls: List<Fall> = []

// This clock only runs while something is falling.
pub var seconds = 0.0

const seconds_to_fall = 0.8

var seen_round = workshop.round.id
var seen_shell = workshop.carved.shell

task watch {
  restart on workshop.carved

  shell = workshop.carved.shell
  earlier = replace(edit @falls, [])
  if @seen_round == workshop.round.id and not Window.matches_media("(prefers-reduced-motion)") {
    for fall in earlier { tumble(fall.rubble.left_by(shell), fall.start) }
    tumble(Rubble(@seen_shell, shell), @seconds)
  }

  @seen_round = workshop.round.id
  @seen_shell = shell
}

fn tumble(rubble: Rubble, start: F64) {
  pieces = rubble.pieces()
  if not pieces.is_empty() { @falls.push(Fall { rubble, pieces, start }) }
}

task keep_time {
  run while not @falls.is_empty()

  var last_frame = await Window.next_frame()
  loop {
    now = await Window.next_frame()
    @seconds += (now - last_frame) / 1000.0
    last_frame = now
    @falls.retain(fall => @seconds - fall.start < seconds_to_fall)
  }
}
