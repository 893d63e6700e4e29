// The address says which round is open, so that Back and a reload both work.
import router
import ../rules/contest { rounds }
import ../rules/round { Round }
import ./calendar
import ./hints
import ./judging
import ./workshop

pub fn requested_round() -> Round {
  rounds.first_where(it => router.query("round") == it.id) else rounds[0]
}

pub fn go_to(chosen: Round) {
  if chosen.id != workshop.round.id { router.push("?round={chosen.id}") }
}

task follow {
  restart on router.url

  requested = requested_round()
  if requested.id == workshop.round.id { return }
  judging.dismiss()
  hints.forget()
  workshop.open(requested)
  calendar.jump_to(0)
}
