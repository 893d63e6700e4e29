// The row of rounds at the top of the page.
import ../rules/contest { rounds }
import ../state/address
import ../state/workshop

pub view RoundPicker() {
  <nav aria-label="Rounds">
    for index, round in rounds {
      <button
        class="number"
        aria-label="Round {index + 1}: {round.name}"
        aria-current={round.id == workshop.round.id}
        data-tip={round.name}
        on.click={address.go_to(round)}
      >
        "{index + 1}"
      </button>
    }
  </nav>
}
