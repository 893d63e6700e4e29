// What Turn and Size do. A browser moves a slider as soon as a finger lands on it, which is before
// anyone can tell whether that finger has come to scroll the page.
import ../rules/cutters { Cut }
import ../rules/draft { Setting }
import ./workshop

live hold = workshop.draft.on_slider

// A touch is a drag once it has gone this many pixels, and further along the slider than across it.
const slack = 4.0

pub fn set(setting: Setting) {
  match @hold {
    some(:undecided(x, y, _)) => workshop.hold_slider(:undecided(x, y, setting))
    some(:lost) => {}
    else => draft_setting(setting)
  }
}

fn draft_setting(setting: Setting) {
  hand = workshop.bench.hand
  workshop.draft_pose(match setting {
    :turn(turn) => Cut { ..hand, turn }
    :size(size) => hand.sized(size)
  })
}

pub fn press(event: PointerEvent) {
  may_scroll = event.touch or event.pen
  workshop.hold_slider(
    if may_scroll { :undecided(event.client_x, event.client_y, none) } else { none }
  )
}

pub fn move(event: PointerEvent) {
  if @hold is some(:undecided(x, y, _))
      and (event.client_x - x).abs() > max(slack, (event.client_y - y).abs()) {
    start_dragging()
  }
}

fn start_dragging() {
  if @hold is some(:undecided(_, _, some(setting))) { draft_setting(setting) }
  workshop.hold_slider(:dragging)
}

// A tap is a drag that ends as it starts.
pub fn lift() {
  if @hold is none | some(:lost) { return }
  start_dragging()
  workshop.hold_slider(none)
  workshop.commit()
}

// A slider is deaf while its touch is lost, so this lets it be set again.
pub fn forget_lost_touch() {
  if @hold is some(:lost) { workshop.hold_slider(none) }
}
