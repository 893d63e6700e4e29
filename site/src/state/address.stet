// The address says which round is open, so that Back and a reload both work.
import browser
import router
import widgets/toasts
import ../rules/blind_contest { blind_rounds }
import ../rules/contest { own_patch, rounds }
import ../rules/cutters { Cut }
import ../rules/dare
import ../rules/round { Round }
import ./calendar
import ./hints
import ./judging
import ./workshop

var home = "{window.location.origin}{window.location.pathname}"

pub fn requested_round() -> Round {
  if requested_dare() is some(dared) { return dared }
  if requested_blind_round() is some(numbered) { return numbered }
  if router.query("round") == own_patch.id { return own_patch }
  rounds.first_where(it => router.query("round") == it.id) else rounds[0]
}

fn requested_blind_round() -> Round? {
  blind_rounds.first_where(it => router.query("round") == it.id)
}

fn requested_dare() -> Round? {
  if router.query("dare") is some(code) { return dare.round_from(code) }
  dare.blind_round_from(try router.query("blind-dare"))
}

pub fn round_link(round: Round) -> Text { "{@home}?round={round.id}" }

// The code comes last, so that a blind link that's cut short can't open as an ordinary dare.
pub fn dare_link(cuts: [Cut], is_blind: Bool) -> Text {
  "{@home}?{if is_blind { "blind-dare" } else { "dare" }}={dare.code_for(cuts)}"
}

pub fn go_to(chosen: Round) {
  if chosen.id != workshop.round.id { router.push("?round={chosen.id}") }
}

task follow {
  restart on router.url

  is_dare = router.query("dare") is not none or router.query("blind-dare") is not none
  if is_dare and requested_dare() is none {
    toasts.show("That dare's link is damaged, so here's the contest instead.", kind: :warning)
  }

  is_numbered = (router.query("round") else "").starts_with("blind-")
  if is_numbered and requested_blind_round() is none {
    toasts.show("The blind rounds go from 1 to 100, so here's the contest instead.", kind: :warning)
  }

  requested = requested_round()
  if requested.id == workshop.round.id { return }
  judging.dismiss()
  hints.forget()
  workshop.open(requested)
  calendar.jump_to(0)
}
