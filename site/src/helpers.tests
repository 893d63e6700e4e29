// Ways for the page tests to touch and read the pumpkin, by places in grains.
import test_tabs { BrowserTab, css }

// The stage is 220 grains wide, and the pumpkin's middle is 110 across and 90 down.
fn on_stage(tab: BrowserTab, x: Int, y: Int) -> (F64, F64) {
  scale = tab.bounding_box(css("#stage")).width / 220.0
  (F64(x + 110) * scale, F64(y + 90) * scale)
}

// Whether candlelight shows at this place.
pub fn is_lit(tab: BrowserTab, x: Int, y: Int) -> Bool {
  (across, down) = on_stage(tab, x, y)
  color = tab.color_at(css("#stage"), across, down)
  color.r > 250 and color.g > 170
}
