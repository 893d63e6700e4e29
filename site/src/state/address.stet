// The address says which round is open, so that Back and a reload both work.
import router
import widgets/toasts
import ../rules/contest { own_patch, rounds }
import ../rules/dare
import ../rules/round { Round }
import ./calendar
import ./hints
import ./judging
import ./workshop

pub fn requested_round() -> Round {
  if requested_dare() is some(dared) { return dared }
  if router.query("round") == own_patch.id { return own_patch }
  rounds.first_where(it => router.query("round") == it.id) else rounds[0]
}

fn requested_dare() -> Round? { dare.round_from(try router.query("dare")) }

pub fn go_to(chosen: Round) {
  if chosen.id != workshop.round.id { router.push("?round={chosen.id}") }
}

task follow {
  restart on router.url

  if router.query("dare") is not none and requested_dare() is none {
    toasts.show("That dare's link is damaged, so here's the contest instead.", kind: :warning)
  }

  requested = requested_round()
  if requested.id == workshop.round.id { return }
  judging.dismiss()
  hints.forget()
  workshop.open(requested)
  calendar.jump_to(0)
}
