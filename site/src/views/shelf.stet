// The pumpkins that have been entered in a blind round.
import ../rules/cutters { Cut }
import ../rules/judge { ribbon_for }
import ../state/blind
import ./sketch { Sketch }

pub view PumpkinShelf() {
  left = blind.pumpkins_left

  <section class="shelf" aria-label="Your five pumpkins">
    <p>
      <b id="pumpkins-left">"{left.with_noun("pumpkin", "pumpkins")} left"</b>
      if blind.phase == :ended {
        <span class="muted">"The round has ended"</span>
      } else if blind.are_cuts_entered {
        <span class="muted">"These cuts are entered"</span>
      }
    </p>
    <div class="places">
      for index, cuts in blind.entered_cuts key index {
        <Entered index={index} cuts={cuts}/>
      }
      for _ in 0..left { <span class="unused"></span> }
    </div>
  </section>
}

view Entered(index: Int, cuts: List<Cut>) {
  mark = blind.marked.entries.get(index)?.mark
  won = ribbon_for(mark else 0)

  <button
    class="ribbon-{won?.name else "none"}"
    aria-label="Pumpkin {index + 1}: {if mark is some(it) { "{it}%" } else { "with the judge" }}"
    aria-pressed={blind.phase == :under_way and blind.marked.on_card == index}
    disabled={mark is none}
    on.click={blind.choose(index)}
  >
    <Sketch cuts={cuts}/>
    if mark is some(percent) { "{percent}%" } else { "?" }
  </button>
}
