// The big picture of the pumpkin on its post, which is where it's carved.
import browser
import ../paint/drawing { Pen }
import ../paint/guides
import ../paint/lantern
import ../paint/scenery { frame }
import ../rules/cutters { Cut }
import ../rules/judge { ribbon_for }
import ../rules/mesh { last_day }
import ../state/calendar
import ../state/debris
import ../state/hints
import ../state/judging
import ../state/pointing
import ../state/workshop
import ./rosette { Rosette }

live ghost: Cut? = ghost_cut()

fn ghost_cut() -> Cut? {
  if pointing.hovered != :bare_shell or workshop.is_cut_held { return none }
  if workshop.bench.is_full() { return none }
  workshop.bench.hand.moved_near(try pointing.hover)
}

live cursor: Literal = match pointing.hovered {
  _ if workshop.is_cut_held => "grabbing"
  :knob | :cut(_) => "grab"
  :aged_pumpkin => "pointer"
  :bare_shell => if workshop.bench.is_full() { "not-allowed" } else { "crosshair" }
  :nothing => "default"
}

fn advice() -> Text {
  bench = workshop.bench
  if judging.call_the_judge.running and calendar.day > 0 { return "The judge is on the way…" }
  if calendar.day > 0 {
    return "Only a fresh pumpkin can be cut. Click it to go back."
  }

  if hints.shown is some(cut) {
    return "Fill the green outline with the {cut.cutter.name}, size {cut.size}, turned {cut.degrees()}°."
  }

  if bench.selected is not none { return "Drag the cut to move it, or its knob to turn it." }
  if bench.is_full() { return "You have no cuts left. Move one, or remove it." }
  "Click the pumpkin to stamp the {bench.hand.cutter.name}."
}

fn paint(canvas: HTMLCanvasElement) {
  pen = frame.fresh_pen(canvas) else return
  age = calendar.shown_day / F64(last_day)
  sag = workshop.carved.sag_at(calendar.shown_day)
  scenery.paint(pen, age)
  lantern.paint(pen, sag, workshop.carved.face_under(sag), age)
  for portrait in workshop.portraits {
    if F64(portrait.day) == calendar.shown_day { guides.paint_portrait(pen, portrait.face) }
  }

  if calendar.shown_day == 0.0 { paint_tools(pen) }
  for fall in debris.falls {
    for piece in fall.pieces {
      lantern.paint_falling(pen, piece, debris.seconds - fall.start)
    }
  }
}

fn paint_tools(pen: Pen) {
  if @ghost is not none or workshop.bench.selected is not none { guides.paint_face_edge(pen) }
  if hints.shown is some(cut) { guides.paint_hint(pen, cut) }
  if @ghost is some(cut) { guides.paint_ghost(pen, cut) }
  if workshop.bench.selected is not none { guides.paint_cutter(pen, workshop.bench.hand) }
}

pub view Stage() {
  task repaint {
    restart on workshop.round,
      workshop.bench,
      calendar.shown_day,
      @ghost,
      hints.shown,
      debris.falls,
      debris.seconds

    await next_draw()
    paint(document.element("canvas#stage"))
  }

  <div class="stage">
    <canvas
      id="stage"
      width={frame.pixels_across()}
      height={frame.pixels_down()}
      role="img"
      aria-label="Your pumpkin, with {workshop.carved.openings.size.with_noun("opening", "openings")}"
      style.cursor={@cursor}
      on.pointerdown={pointing.press(event)}
      on.pointermove={pointing.move(event)}
      on.pointerup={pointing.lift(event)}
      on.pointercancel={pointing.interrupt(event)}
      on.pointerleave={pointing.leave()}
    ></canvas>
    if ribbon_for(judging.best) is some(ribbon) {
      <div class="pinned"><Rosette ribbon={ribbon}/></div>
    }
    <p class="advice" role="status">{advice()}</p>
  </div>
}
