// The pumpkin that's being carved, and every way to change it.
import ../rules/contest
import ../rules/cutters { Cutter }
import ../rules/geometry { Point }
import ../rules/grip { Grip }
import ../rules/judge
import ../rules/pumpkin { Pumpkin }

pub var round = contest.rounds[0]
pub var bench = @round.bench_with(@round.first_cuts())

// This is the bench as it was before the drag that's under way, if there is one.
var settled = @bench
pub var held_by: Grip? = none

live cuts = @bench.cuts
pub live carved = Pumpkin(@cuts)
pub live portraits = @round.portraits()
pub live marks = judge.marks(@carved, @portraits)

// Ends a change, so that it stands.
pub fn settle() {
  @held_by = none
  @settled = @bench
}

// Takes back a drag that was interrupted.
pub fn cancel() {
  @held_by = none
  @bench = @settled
}

pub fn pick_up(cutter: Cutter) {
  @bench.pick_up(cutter)
  settle()
}

pub fn let_go() {
  @bench.let_go()
  settle()
}

pub fn start_stamping(pointer: Point) {
  if @bench.is_full() { return let_go() }
  @bench.stamp(pointer)
  @held_by = :carrying(Point { x: 0.0, y: 0.0 })
}

pub fn start_carrying(index: Int, pointer: Point) {
  @bench.select(index)
  settle()
  @held_by = :carrying(@bench.hand.middle().minus(pointer))
}

pub fn start_turning() { @held_by = :turning }

pub fn drag_to(pointer: Point) {
  if @held_by is some(held) { @bench.adjust(held.dragged(@bench.hand, pointer)) }
}
