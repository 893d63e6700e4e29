// The shell that one change to the cuts has dropped, which is seen tumbling away.
import ./geometry { Outline, depth_inside }
import ./grid { grain_count }
import ./shell { Shell }
import ./tracing { is_clear_of_rim, trace }

// A piece's own outline, and then those of any holes in it.
pub type Piece = List<Outline>

// A piece ends at old cuts as well as new, so a grain's depth is the deepest that it has been cut.
pub type Rubble { pub readonly is_in: List<Bool>, depths: List<Int> }
  claim is_clear_of_rim(@is_in) and @depths.size == grain_count

pub fn Rubble.new(before: Shell, after: Shell) -> Rubble {
  claim never panics

  // It's just the shell that was in the pumpkin before the change, and is now cut off.
  claim every grain in 0..grain_count {
    result.is_in[grain] == (before.is_held[grain] and after.has_dropped(grain))
  }

  dropped_from(before.is_held, before.depths, after)
}

// What goes on falling after a later change.
pub fn Rubble.left_by(self, shell: Shell) -> Rubble {
  claim never panics

  // It gains nothing, and none of it is also in the pumpkin. What's still cut off goes on falling.
  claim every grain in 0..grain_count {
    if result.is_in[grain] {
      @is_in[grain] and not shell.is_held[grain]
    } else {
      not (@is_in[grain] and shell.has_dropped(grain))
    }
  }

  // A piece that's put back takes with it whatever part of it now lies under a cutter.
  for grain, is_in in @is_in {
    if is_in and shell.is_held[grain] { return dropped_from(@is_in, @depths, shell) }
  }

  self
}

fn dropped_from(is_in: [Bool], depths: [Int], shell: Shell) -> Rubble {
  require is_in.size == grain_count and depths.size == grain_count

  Rubble {
    is_in: List.filled_by(grain_count, grain => is_in[grain] and shell.has_dropped(grain)),
    depths: List.filled_by(grain_count, grain => max(depths[grain], shell.depths[grain])),
  }
}

// Outlines are traced from the top down, so a hole comes after the piece that it's in.
pub fn Rubble.pieces(self) -> List<Piece> {
  claim never panics

  var pieces = List<Piece>()
  for outline in trace(@is_in, @depths) {
    if pieces.find_where(piece => depth_inside(piece[0], outline[0]) > 0.0) is some(index) {
      pieces[index].push(outline)
    } else {
      pieces.push([outline])
    }
  }

  pieces
}
