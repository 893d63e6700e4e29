// Calling the judge, who waits out the ten days and then gives a verdict.
import ../rules/judge { Percent, score }
import ../rules/mesh { Day, last_day }
import ./blind
import ./calendar
import ./saved
import ./shelves
import ./workshop

pub data Verdict { marks: List<(Day, Percent)>, points: Percent }

pub var verdict: Verdict? = none

// The best score that the open round has won, and whether the judge can be called to it.
data Standing { best: Percent, can_call: Bool }

live standing = if workshop.round.is_blind() { blind_standing() } else { ordinary_standing() }
pub live best = @standing.best
pub live can_call = @standing.can_call

pub action call_the_judge() {
  skip if running

  if workshop.round.is_blind() { await judge_blind() } else { await judge_ordinary() }
}

pub fn dismiss() { @verdict = none }

// An ordinary round can be judged any number of times. A score only counts once its verdict comes.

fn ordinary_standing() -> Standing {
  Standing {
    best: saved.so_far.best_in(workshop.round.id),
    can_call: not workshop.bench.cuts.is_empty(),
  }
}

fn judge_ordinary() {
  claim never uses shelves.enter_pumpkin

  round_id = workshop.round.id
  workshop.let_go()
  await wait_out_the_days(round_id)
  if is_withdrawn(round_id) { return }
  saved.keep_score(round_id, score(workshop.marks))
  give_verdict()
}

// A blind round's pumpkin and its mark are saved at the call. If it's withdrawn, it stays entered,
// and only misses its verdict.

fn blind_standing() -> Standing {
  Standing { best: blind.marked.best(), can_call: blind.can_enter }
}

fn judge_blind() {
  claim never uses saved.keep_score

  (round_id, offered) = (workshop.round.id, workshop.bench.cuts)

  // Letting go also takes up any saves that this tab has missed, which may change the cuts.
  workshop.let_go()
  if not blind.enter(offered) { return }
  await wait_out_the_days(round_id)
  if not is_withdrawn(round_id) { give_verdict() }
  blind.show_mark()
}

// The rest is the same for both kinds of round.

// Plays the days, and then gives the judge a moment to look. It ends early at a withdrawal.
fn wait_out_the_days(round_id: Text) {
  Window.scroll_into_view("stage")
  calendar.play()
  await until not calendar.play.running
  await race(() => await sleep(700ms), () => { await until is_withdrawn(round_id) })

  // Another tab may have changed the cuts since the call, without this one hearing of it.
  saved.read_again()
}

// Going to another round withdraws the pumpkin. So does going back to an earlier day, which any
// change to the cuts does.
fn is_withdrawn(round_id: Str) -> Bool { calendar.day != last_day or workshop.round.id != round_id }

fn give_verdict() {
  marks =
    List.filled_by(workshop.marks.size, at => (workshop.portraits[at].day, workshop.marks[at]))
  @verdict = Verdict { marks, points: score(workshop.marks) }
}
