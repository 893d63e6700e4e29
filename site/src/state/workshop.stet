// The pumpkin that's being carved, and every way to change it.
import extra/undo { History }
import ../rules/bench { Bench }
import ../rules/cutters { Cut, Cutter }
import ../rules/geometry { Point }
import ../rules/grip { Grip }
import ../rules/judge
import ../rules/pumpkin { Pumpkin }
import ../rules/round { Round }
import ./address
import ./calendar
import ./saved

pub var round = address.requested_round()
pub var bench = saved_bench(@round)

// This is the bench as it was before the drag that's under way, if there is one.
var settled = @bench
pub var held_by: Grip? = none
var history = History<Bench>.new(200)

// However a round was reached, and whatever has been undone, the bench is that round's.
tested claim @bench.cutters == @round.cutters() and @bench.limit == @round.cut_limit()

pub live can_undo = @history.can_undo()
pub live can_redo = @history.can_redo()

live cuts = @bench.cuts
pub live carved = Pumpkin(@cuts)
pub live portraits = @round.portraits()
pub live marks = judge.marks(@carved, @portraits)

fn saved_bench(which: Round) -> Bench { which.bench_with(saved.so_far.cuts_for(which)) }

// Only a fresh pumpkin can be cut, so whatever may change the cuts goes through here. Going back to
// the first night also stops the days, and withdraws the pumpkin from the judge.
fn set_bench(take changed: Bench) {
  if changed.cuts != @bench.cuts { calendar.jump_to(0) }
  @bench = changed
}

fn carve(work: fn(edit Bench)) {
  var changed = @bench
  work(edit changed)
  set_bench(changed)
}

pub fn open(chosen: Round) {
  @round = chosen
  set_bench(saved_bench(chosen))
  @settled = @bench
  @held_by = none
  @history.clear()
}

// Takes up what another tab has carved in this round. Undo starts afresh, or it would erase that.
pub fn catch_up() {
  if saved_bench(@round).cuts != @settled.cuts { open(@round) }
}

// Ends a change, so that it stands as one step to undo.
pub fn settle() {
  @held_by = none
  if @bench.cuts != @settled.cuts { @history.record(@settled) }
  save()
}

fn save() {
  saved.read_again()
  if @bench.cuts != @settled.cuts { saved.keep_cuts(@round.id, @bench.cuts) }
  @settled = @bench
}

// Takes back a drag that was interrupted.
pub fn cancel() {
  @held_by = none
  set_bench(@settled)
}

pub fn pick_up(cutter: Cutter) {
  @bench.pick_up(cutter)
  settle()
}

pub fn let_go() {
  @bench.let_go()
  settle()
}

pub fn select(index: Int) {
  @bench.select(index)
  settle()
}

pub fn stamp_in_middle() {
  carve(it => it.stamp(Point { x: 0.0, y: 0.0 }))
  settle()
}

// Moves, turns or sizes the cutter as part of a change that isn't over yet.
pub fn try_pose(pose: Cut) { carve(it => it.adjust(pose)) }

pub fn adjust(pose: Cut) {
  try_pose(pose)
  settle()
}

// Turns or sizes the cutter. In a drag, that's part of the drag, which goes on.
pub fn reshape(pose: Cut) {
  try_pose(pose)
  if @held_by is none { settle() }
}

pub fn mirror() {
  carve(it => it.mirror())
  settle()
}

pub fn remove() {
  carve(it => it.remove())
  settle()
}

pub fn start_over() { start_from(@round.first_cuts()) }

pub fn start_from(earlier: [Cut]) {
  set_bench(@round.bench_with(earlier))
  settle()
}

pub fn undo() {
  settle()
  carve(it => @history.undo(edit it))
  save()
}

pub fn redo() {
  settle()
  carve(it => @history.redo(edit it))
  save()
}

pub fn start_stamping(pointer: Point) {
  if @bench.is_full() { return let_go() }
  carve(it => it.stamp(pointer))
  @held_by = :carrying(Point { x: 0.0, y: 0.0 })
}

pub fn start_carrying(index: Int, pointer: Point) {
  select(index)
  @held_by = :carrying(@bench.hand.middle().minus(pointer))
}

pub fn start_turning() { @held_by = :turning }

pub fn drag_to(pointer: Point) {
  if @held_by is some(held) { try_pose(held.dragged(@bench.hand, pointer)) }
}
