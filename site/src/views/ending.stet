// What a blind round offers once it has ended.
import icons { Icon }
import ../state/address
import ../state/blind
import ../state/judging
import ../state/workshop
import ./copying { CopyBox }

fn result_text() -> Text {
  round = workshop.round
  (name, link) = if round.kind is :blind_round(number) {
    ("blind round {number}", address.round_link(round))
  } else {
    ("blind dare", address.dare_link(round.champion, true))
  }

  marks = blind.marked.entries.map(entry => "{entry.mark}%").join(" ")
  "Carve for Next Week, {name}: {marks} {link}"
}

pub view Ending() {
  <div class="result">
    <CopyBox label="Your result" text={result_text()}/>
    <button aria-label="Copy the result" on.click={copying.copy_text(result_text(), "result")}>
      <Icon name={icons.link}/>"Copy"
    </button>
  </div>
  <NextBlindRound/>
}

pub view NextBlindRound() {
  if blind.next_round is some(next) and next.kind is :blind_round(number) {
    <button
      class="primary next"
      on.click={
        judging.dismiss()
        address.go_to(next)
      }
    >
      "Blind round {number}"
    </button>
  }
}
