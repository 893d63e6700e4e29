// The board of blind rounds, and the button that opens it.
import widgets/dialog
import ../rules/blind_contest { blind_rounds }
import ../rules/judge { ribbon_for }
import ../rules/round { Round }
import ../rules/shelf { pumpkins_a_round }
import ../state/address
import ../state/blind
import ../state/shelves
import ../state/workshop

pub view BlindBoard(on.close) {
  // A tab that has been asleep may have missed some pumpkins.
  task catch_up { shelves.read_again() }

  <dialog.Dialog class="board" aria-label="The blind rounds" on.close={on.close()}>
    <header>
      <h2>"Blind rounds"</h2>
      <button on.click={on.close()}>"Close"</button>
    </header>
    <p class="muted">"Each shows its ribbon, and how many of its five pumpkins you've used."</p>
    <div class="numbers">
      for index, round in blind_rounds {
        <Tile
          number={index + 1}
          round={round}
          on.choose={
            address.go_to(round)
            on.close()
          }
        />
      }
    </div>
  </dialog.Dialog>
}

view Tile(number: Int, round: Round, on.choose) {
  used = blind.pumpkins_used_in(round.id)
  won = ribbon_for(blind.marked_in(round.id).best())
  prize = if won is some(ribbon) { ", {ribbon.name} ribbon" } else { "" }

  <button
    class="tile ribbon-{won?.name else "none"}"
    class.won={won is not none}
    aria-label="Blind round {number}{prize}, {used.with_noun("pumpkin", "pumpkins")} used"
    aria-current={round.id == workshop.round.id}
    on.click={on.choose()}
  >
    "{number}"
    <span class="pumpkins">
      for place in 0..pumpkins_a_round { <span class.used={place < used}></span> }
    </span>
  </button>
}
