// The row of rounds at the top of the page.
import ../rules/contest { own_patch, rounds }
import ../rules/judge { ribbon_for }
import ../state/address
import ../state/saved
import ../state/workshop
import ./blind_board { BlindBoard }

pub view RoundPicker() {
  var is_board_open = false

  <nav aria-label="Rounds">
    for index, round in rounds {
      won = ribbon_for(saved.so_far.best_in(round.id))
      prize = if won is some(ribbon) { ", {ribbon.name} ribbon" } else { "" }
      <button
        class="number ribbon-{won?.name else "none"}"
        class.won={won is not none}
        aria-label="Round {index + 1}: {round.name}{prize}"
        aria-current={round.id == workshop.round.id}
        data-tip={round.name}
        on.click={address.go_to(round)}
      >
        "{index + 1}"
      </button>
    }
    <button
      class="named"
      aria-haspopup="dialog"
      aria-current={workshop.round.kind is :blind_round(_)}
      on.click={@is_board_open = true}
    >
      "Blind rounds"
    </button>
    <button
      class="named"
      aria-current={workshop.round.id == own_patch.id}
      on.click={address.go_to(own_patch)}
    >
      "Carve your own"
    </button>
  </nav>
  if @is_board_open { <BlindBoard on.close={@is_board_open = false}/> }
}
