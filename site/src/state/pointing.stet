// What a mouse, a pen or a finger does on the pumpkin.
import ../paint/scenery { frame }
import ../rules/draft { CutHold }
import ../rules/face { face_edge }
import ../rules/geometry { Point, depth_inside }
import ../rules/grip { Grip, knob_of }
import ./calendar
import ./workshop

pub type Target = nothing | aged_pumpkin | knob | cut(Int) | bare_shell

// Where the pointer is, unless it's a finger or has left the picture.
pub var hover: Point? = none

const mouse_reach = 5.0
const finger_reach = 9.0

pub live hovered = if @hover is some(point) { target_at(point, mouse_reach) } else { :nothing }

fn target_at(point: Point, knob_reach: F64) -> Target {
  if calendar.day > 0 or calendar.play.running { return :aged_pumpkin }
  bench = workshop.bench
  if bench.selected is not none and knob_of(bench.hand).minus(point).length() <= knob_reach {
    return :knob
  }

  if bench.cut_at(point) is some(index) { return :cut(index) }
  if depth_inside(face_edge, point) > 0.0 { :bare_shell } else { :nothing }
}

pub fn press(event: PointerEvent) {
  if event.button != 0 or workshop.is_cut_held { return }
  point = frame.point_under(event)
  match target_at(point, if event.touch { finger_reach } else { mouse_reach }) {
    :nothing => workshop.let_go()
    :aged_pumpkin => calendar.jump_to(0)
    :knob => take_hold(event, :turning)
    :cut(index) => {
      workshop.select(index)
      take_hold(event, :carrying(workshop.bench.hand.middle().minus(point)))
    }
    :bare_shell if workshop.bench.is_full() => workshop.let_go()
    :bare_shell => {
      workshop.draft_stamp(point)
      take_hold(event, :carrying(Point { x: 0.0, y: 0.0 }))
    }
  }
}

fn take_hold(event: PointerEvent, grip: Grip) {
  workshop.hold_cut(CutHold { pointer_id: event.id, grip })
}

// How this pointer holds the cut, if it's the one that does.
fn grip_of(event: PointerEvent) -> Grip? {
  hold = try workshop.draft.on_cut
  if hold.pointer_id == event.id { hold.grip } else { none }
}

pub fn move(event: PointerEvent) {
  point = frame.point_under(event)
  @hover = if event.touch { none } else { point }
  if grip_of(event) is some(grip) {
    workshop.draft_pose(grip.dragged(workshop.bench.hand, point))
  }
}

pub fn lift(event: PointerEvent) {
  if grip_of(event) is not none { workshop.commit() }
}

pub fn interrupt(event: PointerEvent) {
  if grip_of(event) is not none { workshop.discard() }
}

pub fn leave() { @hover = none }
