// The round's cutters.
import ../rules/cutters { Cutter }
import ../rules/geometry { bounds }
import ../state/calendar
import ../state/workshop
import ./sketch { corners_of }

fn choose(cutter: Cutter) {
  workshop.pick_up(cutter)
  calendar.go_to(0)
}

pub view Tray() {
  <section class="tray">
    <h2>"Cutters"</h2>
    <div class="cutters">
      for cutter in workshop.bench.cutters {
        <button aria-pressed={cutter == workshop.bench.hand.cutter} on.click={choose(cutter)}>
          <CutterIcon cutter={cutter}/>
          {cutter.label}
        </button>
      }
    </div>
  </section>
}

view CutterIcon(cutter: Cutter) {
  outline = cutter.outline()
  (_, corner) = bounds(outline)
  reach = max(corner.x, 22.0) + 2.0

  <svg viewBox="{-reach} -17 {2.0 * reach} 32" aria-hidden="true" fill="currentColor">
    <polygon points={corners_of(outline)}/>
  </svg>
}
