// The controls for the cutter in hand, and the list of cuts.
import icons { Icon }
import ../rules/cutters { Cut, half_turn, largest_size }
import ../state/calendar
import ../state/commands { Command, is_available, run }
import ../state/sliding
import ../state/workshop
import ./sketch { Sketch }

pub view Adjustments() {
  hand = workshop.bench.hand

  <section>
    <h2>
      if workshop.bench.selected is none { "Next cut" } else { "This cut" }
    </h2>
    <Slider
      id="turn"
      label="Turn"
      least={-half_turn}
      most={half_turn}
      position={hand.turn}
      reading="{hand.degrees()}°"
      spoken="{hand.degrees()} degrees"
      on.slide={sliding.set(:turn(value))}
    />
    <Slider
      id="size"
      label="Size"
      least={1}
      most={largest_size}
      position={hand.size}
      reading="{hand.size}"
      on.slide={sliding.set(:size(value))}
    />
    <div class="buttons">
      <Tool command={:left}><Icon name={icons.arrow_left}/></Tool>
      <Tool command={:up}><Icon name={icons.arrow_up}/></Tool>
      <Tool command={:down}><Icon name={icons.arrow_down}/></Tool>
      <Tool command={:right}><Icon name={icons.arrow_right}/></Tool>
    </div>
    <div class="buttons">
      <Tool command={:mirror}><Icon name={icons.flip_horizontal_2}/>"Mirror"</Tool>
      <Tool command={:remove}><Icon name={icons.eraser}/>"Remove"</Tool>
    </div>
  </section>
}

view Slider(
  id: Literal,
  label: Str,
  least: Int,
  most: Int,
  position: Int,
  reading: Text,
  spoken: Text? = none,
  on.slide: Int,
) {
  <label
    on.pointermove={sliding.move(event)}
    on.pointerup={sliding.lift()}
    on.pointercancel={workshop.interrupt_slider()}
    // A canceled pointer never lifts, so only these two say that a lost touch's finger has gone.
    on.touchend={sliding.forget_lost_touch()}
    on.touchcancel={sliding.forget_lost_touch()}
    on.keydown={
      // Neither may come from a pen, or after a blur, and a key has to work even so.
      sliding.forget_lost_touch()
      commands.leave_arrows_alone(event)
    }
  >
    <span>{label}</span>
    // The slider hears the press itself. If the label did, it would take the pointer away.
    <input
      type="range"
      aria-label={label}
      aria-valuetext={spoken}
      min={least}
      max={most}
      value={position}
      on.input={on.slide(value)}
      on.change={workshop.commit()}
      on.pointerdown={sliding.press(event)}
    />
    <span class="reading" id={id}>{reading}</span>
  </label>
}

pub view CutList() {
  bench = workshop.bench

  <section>
    <h2 id="cut-count">"Cuts: {bench.cuts.size} of {bench.limit}"</h2>
    <div class="cuts">
      // One loop draws the cuts and the free places, so a place keeps the focus once it's filled.
      for index in 0..bench.limit {
        cut = bench.cuts.get(index)
        <button
          class.free={cut is none}
          aria-label={
            if cut is some(made) {
              "Cut {index + 1}: {made.cutter.name}"
            } else {
              "Make cut {index + 1}"
            }
          }
          title={cut.map(made => place_of(made))}
          aria-pressed={bench.selected == index}
          disabled={index > bench.cuts.size}
          on.click={choose_place(index)}
        >
          if cut is some(made) {
            <Sketch cuts={[made]}/>
          } else if index == bench.cuts.size {
            <Icon name={icons.plus}/>
          }
        </button>
      }
    </div>
    <div class="buttons">
      <Tool command={:undo}><Icon name={icons.undo_2}/></Tool>
      <Tool command={:redo}><Icon name={icons.redo_2}/></Tool>
      <Tool command={:start_over}>"Start over"</Tool>
    </div>
  </section>
}

// In grains from the pumpkin's middle.
fn place_of(cut: Cut) -> Text {
  across = if cut.x < 0 { "{-cut.x} left" } else { "{cut.x} right" }
  down = if cut.y < 0 { "{-cut.y} up" } else { "{cut.y} down" }
  match (cut.x, cut.y) {
    (0, 0) => "In the middle"
    (0, _) => down
    (_, 0) => across
    else => "{across}, {down}"
  }
}

fn choose_place(index: Int) {
  calendar.go_to(0)
  if index < workshop.bench.cuts.size { workshop.select(index) } else { workshop.stamp_in_middle() }
}

view Tool(command: Command, children: view()) {
  <button
    aria-label={command.label}
    data-tip={command.label}
    disabled={not is_available(command)}
    on.click={run(command)}
  >
    children()
  </button>
}
