// The pumpkin that's being carved, and every way to change it.
//
// A change begins as a draft, which shows at once but isn't saved. `commit` ends it as one step to
// undo, and `discard` takes it back. The functions named `draft_` leave it open, and every tool
// commits it.
import extra/undo { History }
import ../rules/bench { Bench }
import ../rules/cutters { Cut, Cutter }
import ../rules/draft { CutHold, Draft, SliderHold }
import ../rules/geometry { Point }
import ../rules/judge
import ../rules/pumpkin { Pumpkin }
import ../rules/round { Round }
import ./address
import ./calendar
import ./saved

pub var round = address.requested_round()
pub var bench = saved_bench(@round)
pub var draft = Draft { before: @bench }
var history = History<Bench>.new(200)

// However a round was reached, and whatever has been undone, the bench is that round's.
tested claim @bench.cutters == @round.cutters() and @bench.limit == @round.cut_limit()

pub live is_cut_held = @draft.on_cut is not none
pub live can_undo = @history.can_undo()
pub live can_redo = @history.can_redo()

live cuts = @bench.cuts
pub live carved = Pumpkin(@cuts)
pub live portraits = @round.portraits()
pub live marks = judge.marks(@carved, @portraits)

fn saved_bench(which: Round) -> Bench { which.bench_with(saved.so_far.cuts_for(which)) }

// Only a fresh pumpkin can be cut, so whatever may change the cuts goes through here. Going back to
// the first night also stops the days, and withdraws the pumpkin from the judge.
fn set_bench(take changed: Bench) {
  if changed.cuts != @bench.cuts { calendar.jump_to(0) }
  @bench = changed
}

fn draft_change(work: fn(edit Bench)) {
  var changed = @bench
  work(edit changed)
  set_bench(changed)
}

fn commit_change(work: fn(edit Bench)) {
  draft_change(work)
  commit()
}

pub fn open(chosen: Round) {
  @round = chosen
  set_bench(saved_bench(chosen))
  @draft.before = @bench
  @draft.on_cut = none
  @history.clear()
}

// Takes up what another tab has carved in this round. Undo starts afresh, or it would erase that.
pub fn catch_up() {
  if saved_bench(@round).cuts != @draft.before.cuts { open(@round) }
}

// Ends the draft and saves it. If it changed the cuts, it stands as one step to undo.
pub fn commit() {
  @draft.on_cut = none
  if @bench.cuts != @draft.before.cuts { @history.record(@draft.before) }
  save_cuts()
}

// Saves the cuts and starts a new draft from them, but adds no step to undo.
fn save_cuts() {
  saved.read_again()
  if @bench.cuts != @draft.before.cuts { saved.keep_cuts(@round.id, @bench.cuts) }
  @draft.before = @bench
}

// Takes back the whole draft, as when a drag is interrupted.
pub fn discard() {
  @draft.on_cut = none
  set_bench(@draft.before)
}

// A hold on a cut ends with the draft. One on a slider lasts until its finger has gone, since the
// browser goes on moving the slider for as long as that.
pub fn hold_cut(hold: CutHold) { @draft.on_cut = hold }
pub fn hold_slider(hold: SliderHold?) { @draft.on_slider = hold }

// Takes back the draft if a finger is on a slider.
pub fn interrupt_slider() {
  if @draft.on_slider is none { return }
  @draft.on_slider = :lost
  discard()
}

// A button that's let go in another window may never be reported. So a drag on the pumpkin ends
// where it is, while a touch on a slider is taken back.
task end_draft_on_blur {
  loop {
    await Window.wait_for(["blur"])
    interrupt_slider()
    commit()
  }
}

pub fn pick_up(cutter: Cutter) {
  @bench.pick_up(cutter)
  commit()
}

pub fn let_go() {
  @bench.let_go()
  commit()
}

pub fn select(index: Int) {
  @bench.select(index)
  commit()
}

pub fn draft_stamp(place: Point) { draft_change(it => it.stamp(place)) }

pub fn stamp_in_middle() { commit_change(it => it.stamp(Point { x: 0.0, y: 0.0 })) }

// Moves, turns or sizes the cutter.
pub fn draft_pose(pose: Cut) { draft_change(it => it.adjust(pose)) }

pub fn commit_pose(pose: Cut) {
  draft_pose(pose)
  commit()
}

// While a pointer holds the cut, the new pose is part of its drag, which goes on.
pub fn commit_pose_unless_held(pose: Cut) {
  draft_pose(pose)
  if not @is_cut_held { commit() }
}

pub fn mirror() { commit_change(it => it.mirror()) }

pub fn remove() { commit_change(it => it.remove()) }

pub fn start_over() { start_from(@round.first_cuts()) }

pub fn start_from(earlier: [Cut]) {
  set_bench(@round.bench_with(earlier))
  commit()
}

pub fn undo() {
  commit()
  draft_change(it => @history.undo(edit it))
  save_cuts()
}

pub fn redo() {
  commit()
  draft_change(it => @history.redo(edit it))
  save_cuts()
}
