// What a mouse, a pen or a finger does on the pumpkin.
import ../paint/scenery { frame }
import ../rules/face { face_edge }
import ../rules/geometry { Point, depth_inside }
import ../rules/grip { knob_of }
import ./calendar
import ./sliding
import ./workshop

pub type Target = nothing | aged_pumpkin | knob | cut(Int) | bare_shell

// Where the pointer is, unless it's a finger or has left the picture.
pub var hover: Point? = none

// Only the pointer that began a drag can go on with it.
var dragging_id = 0

const mouse_reach = 5.0
const finger_reach = 9.0

pub live hovered = if @hover is some(point) { target_at(point, mouse_reach) } else { :nothing }

fn target_at(point: Point, knob_reach: F64) -> Target {
  if calendar.day > 0 or calendar.play.running { return :aged_pumpkin }
  bench = workshop.bench
  if bench.selected is not none and knob_of(bench.hand).minus(point).length() <= knob_reach {
    return :knob
  }

  if bench.cut_at(point) is some(index) { return :cut(index) }
  if depth_inside(face_edge, point) > 0.0 { :bare_shell } else { :nothing }
}

pub fn press(event: PointerEvent) {
  if event.button != 0 or workshop.held_by is not none { return }
  @dragging_id = event.id
  point = frame.point_under(event)
  match target_at(point, if event.touch { finger_reach } else { mouse_reach }) {
    :nothing => workshop.let_go()
    :aged_pumpkin => calendar.jump_to(0)
    :knob => workshop.start_turning()
    :cut(index) => workshop.start_carrying(index, point)
    :bare_shell => workshop.start_stamping(point)
  }
}

pub fn move(event: PointerEvent) {
  point = frame.point_under(event)
  @hover = if event.touch { none } else { point }
  if is_dragging(event) { workshop.drag_to(point) }
}

pub fn lift(event: PointerEvent) {
  if is_dragging(event) { workshop.commit() }
}

pub fn interrupt(event: PointerEvent) {
  if is_dragging(event) { workshop.discard() }
}

pub fn leave() { @hover = none }

fn is_dragging(event: PointerEvent) -> Bool {
  workshop.held_by is not none and event.id == @dragging_id
}

// A button that's let go in another window may never be reported.
task stop_on_blur {
  loop {
    await Window.wait_for(["blur"])
    sliding.interrupt()
    workshop.commit()
  }
}
