// What Turn and Size do. A browser moves a slider as soon as a finger lands on it, which is before
// anyone can tell whether that finger has come to scroll the page.
import ../rules/cutters { Cut, Turn }
import ./workshop

pub type Setting = turn(Turn) | size(Int)

type Touch =
  // It may yet be a tap, a drag or a scroll, so what it asks for has to wait.
  | undecided(x: F64, y: F64, asked: Setting?)
  | dragging
  // It became a scroll or was interrupted, and the finger may still be down.
  | lost

var touch: Touch? = none

// A touch is a drag once it has gone this many pixels, and further along the slider than across it.
const slack = 4.0

pub fn set(setting: Setting) {
  match @touch {
    some(:undecided(x, y, _)) => @touch = :undecided(x, y, setting)
    some(:lost) => {}
    else => try_setting(setting)
  }
}

fn try_setting(setting: Setting) {
  hand = workshop.bench.hand
  workshop.draft_pose(match setting {
    :turn(turn) => Cut { ..hand, turn }
    :size(size) => hand.sized(size)
  })
}

pub fn press(event: PointerEvent) {
  @touch = if event.touch or event.pen {
    :undecided(event.client_x, event.client_y, none)
  } else {
    none
  }
}

pub fn move(event: PointerEvent) {
  if @touch is some(:undecided(x, y, _))
      and (event.client_x - x).abs() > max(slack, (event.client_y - y).abs()) {
    start_dragging()
  }
}

fn start_dragging() {
  if @touch is some(:undecided(_, _, some(setting))) { try_setting(setting) }
  @touch = :dragging
}

// A tap is a drag that ends as it starts.
pub fn lift() {
  if @touch is none | some(:lost) { return }
  start_dragging()
  @touch = none
  workshop.commit()
}

pub fn interrupt() {
  if @touch is none { return }
  @touch = :lost
  workshop.discard()
}

pub fn forget_lost_touch() {
  if @touch is some(:lost) { @touch = none }
}
