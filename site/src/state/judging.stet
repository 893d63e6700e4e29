// Calling the judge, who waits out the ten days and then gives a verdict.
import ../rules/judge { Percent, score }
import ../rules/mesh { Day, last_day }
import ./blind
import ./calendar
import ./saved
import ./workshop

pub data Verdict { marks: List<(Day, Percent)>, points: Percent }

pub var verdict: Verdict? = none

pub live best = if workshop.round.is_blind() {
  blind.marked.best()
} else {
  saved.so_far.best_in(workshop.round.id)
}

pub live can_call = if workshop.round.is_blind() {
  blind.can_enter
} else {
  not workshop.bench.cuts.is_empty()
}

pub action call_the_judge() {
  skip if running

  (entered, offered) = (workshop.round.id, workshop.bench.cuts)

  // Letting go also takes up any saves that this tab has missed, which may change the cuts.
  workshop.let_go()
  if workshop.round.is_blind() and not blind.enter(offered) { return }
  Window.scroll_into_view("stage")
  calendar.play()
  await until not calendar.play.running
  await race(() => await sleep(700ms), () => { await until is_withdrawn(entered) })

  // Another tab may have changed the cuts since the call, without this one hearing of it.
  saved.read_again()
  if not is_withdrawn(entered) { give_verdict() }
  blind.show_mark()
}

// Going to another round withdraws the pumpkin. So does going back to an earlier day, which any
// change to the cuts does. A blind round's pumpkin stays entered, and only misses its verdict.
fn is_withdrawn(entered: Str) -> Bool { calendar.day != last_day or workshop.round.id != entered }

fn give_verdict() {
  points = score(workshop.marks)
  if not workshop.round.is_blind() { saved.keep_score(workshop.round.id, points) }
  marks =
    List.filled_by(workshop.marks.size, at => (workshop.portraits[at].day, workshop.marks[at]))
  @verdict = Verdict { marks, points }
}

pub fn dismiss() { @verdict = none }
