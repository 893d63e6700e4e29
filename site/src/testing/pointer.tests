// Points at the stage with a mouse or a finger. Places are in grains from the pumpkin's middle.
import test_tabs { BrowserTab, css }

// The stage is 220 grains wide, and the pumpkin's middle is 110 across and 90 down.
pub fn on_stage(tab: BrowserTab, x: Int, y: Int) -> (F64, F64) {
  scale = tab.bounding_box(css("#stage")).width / 220.0
  (F64(x + 110) * scale, F64(y + 90) * scale)
}

pub fn point_to(tab: BrowserTab, x: Int, y: Int) {
  (across, down) = on_stage(tab, x, y)
  tab.point_at(css("#stage"), across, down)
}

// Presses the mouse's button, and keeps it down.
pub fn press_at(tab: BrowserTab, x: Int, y: Int) {
  point_to(tab, x, y)
  tab.pointer_down()
}

pub fn click_at(tab: BrowserTab, x: Int, y: Int) { drag(tab, (x, y), (x, y)) }

pub fn drag(tab: BrowserTab, from: (Int, Int), to: (Int, Int)) {
  press_at(tab, from.0, from.1)
  point_to(tab, to.0, to.1)
  tab.pointer_up()
}

pub fn touch_at(tab: BrowserTab, x: Int, y: Int, finger: Int = 1) {
  (across, down) = on_stage(tab, x, y)
  tab.finger_down(css("#stage"), across, down, finger: finger)
}

pub fn slide_to(tab: BrowserTab, x: Int, y: Int, finger: Int = 1) {
  (across, down) = on_stage(tab, x, y)
  tab.finger_move(css("#stage"), across, down, finger: finger)
}
