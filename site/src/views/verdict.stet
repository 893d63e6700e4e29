// The button that calls the judge, and what the judge says.
import icons { Icon }
import widgets/dialog
import ../rules/contest
import ../rules/judge { Ribbon, ribbon_for, score }
import ../rules/mesh { day_name }
import ../state/address
import ../state/blind
import ../state/calendar
import ../state/hints
import ../state/judging { Verdict }
import ../state/workshop
import ./ending { Ending, NextBlindRound }
import ./rosette { Rosette }
import ./shelf { PumpkinShelf }

pub view JudgesTable() {
  is_blind = workshop.round.is_blind()
  points = if is_blind { judging.best } else { score(workshop.marks) }
  label = if not is_blind {
    "Your score so far is {points}%"
  } else if blind.marked.entries.is_empty() {
    "You have no mark yet"
  } else {
    "Your best mark is {points}%"
  }

  <div class="scale" role="img" aria-label={label}>
    <div class="filled" style.width="{points}%"></div>
    for ribbon in Ribbon.all {
      <span
        class="goal ribbon-{ribbon.name}"
        class.reached={points >= ribbon.needs}
        style.left="{ribbon.needs}%"
        data-tip="{ribbon.label} at {ribbon.needs}%"
      >
        "{ribbon.needs}"
      </span>
    }
  </div>
  if is_blind { <PumpkinShelf/> }
  <div class="choices">
    <button disabled={hints.next is none or hints.shown is not none} on.click={hints.ask()}>
      <Icon name={icons.lightbulb}/>
      "Hint"
    </button>
    <button
      class="primary"
      aria-busy={judging.call_the_judge.running}
      disabled={not judging.can_call}
      on.click={judging.call_the_judge()}
    >
      <Icon name={icons.award}/>
      "Call the judge"
    </button>
  </div>
  if blind.phase == :ended { <Ending/> }
  if judging.verdict is some(verdict) { <Announcement verdict={verdict}/> }
}

table remark(ribbon: Ribbon?) -> Str {
  none          => "“A fine vegetable, but I don't see the resemblance.”"
  some(:yellow) => "“A cousin, perhaps. There's something about the eyes.”"
  some(:red)    => "“I'd know that face anywhere, in a poor light.”"
  some(:blue)   => "“The very image. It has rotted beautifully.”"
}

view Announcement(verdict: Verdict) {
  won = ribbon_for(verdict.points)

  <dialog.Dialog class="verdict" aria-label="The verdict" on.close={judging.dismiss()}>
    if won is some(ribbon) { <div class="prize"><Rosette ribbon={ribbon}/></div> }
    <h2>{won?.label else "No ribbon this time"}</h2>
    <p class="remark">{remark(won)}</p>
    <ul>
      for (day, mark) in verdict.marks key day {
        <li>"{day_name(day)}: " <b>"{mark}%"</b></li>
      }
    </ul>
    if Ribbon.all.first_where(ribbon => ribbon.needs > verdict.points) is some(next) {
      <p class="muted">"The {next.name} ribbon takes {next.needs}% on every portrait."</p>
    }
    if blind.phase == :ended { <p>"That ends the round."</p> }
    <footer>
      <button
        on.click={
          judging.dismiss()
          calendar.go_to(0)
        }
      >
        "Keep carving"
      </button>
      if won is not none and contest.round_after(workshop.round) is some(next) {
        <button
          class="primary"
          autofocus
          on.click={
            judging.dismiss()
            address.go_to(next)
          }
        >
          if next.is_free() { "Carve your own" } else { "Next round" }
        </button>
      }
      <NextBlindRound/>
    </footer>
  </dialog.Dialog>
}
