// The pumpkins that have been entered in a blind round.
import ../rules/judge { ribbon_for }
import ../rules/shelf { Entry }
import ../state/blind
import ../state/workshop
import ./sketch { Sketch }

pub view PumpkinShelf() {
  left = blind.entered.pumpkins_left()

  <section class="shelf" aria-label="Your five pumpkins">
    <p>
      <b id="pumpkins-left">"{left.with_noun("pumpkin", "pumpkins")} left"</b>
      if not blind.is_on {
        <span class="muted">"The round has ended"</span>
      } else if blind.entered.find(workshop.bench.cuts) is not none {
        <span class="muted">"These cuts are entered"</span>
      }
    </p>
    <div class="places">
      for index, entry in blind.entered.entries key index {
        <Entered index={index} entry={entry}/>
      }
      for _ in 0..left { <span class="unused"></span> }
    </div>
  </section>
}

view Entered(index: Int, entry: Entry) {
  mark = blind.marked.entries.get(index)?.mark
  won = ribbon_for(mark else 0)

  <button
    class="ribbon-{won?.name else "none"}"
    aria-label="Pumpkin {index + 1}: {if mark is some(it) { "{it}%" } else { "with the judge" }}"
    aria-pressed={blind.is_on and blind.marked.on_card == index}
    disabled={mark is none}
    on.click={blind.choose(index)}
  >
    <Sketch cuts={entry.cuts}/>
    if mark is some(percent) { "{percent}%" } else { "?" }
  </button>
}
