// Reads the canvases back by their pixels. Places are in grains from the pumpkin's middle.
import test_tabs { BrowserTab, TestColor, css }
import ./pointer { on_stage }

pub fn color_at(tab: BrowserTab, x: Int, y: Int) -> TestColor {
  (across, down) = on_stage(tab, x, y)
  tab.color_at(css("#stage"), across, down)
}

// Whether candlelight shows at this place.
pub fn is_lit(tab: BrowserTab, x: Int, y: Int) -> Bool {
  color = color_at(tab, x, y)
  color.r > 250 and color.g > 170
}

pub fn is_orange(tab: BrowserTab, x: Int, y: Int) -> Bool {
  color = color_at(tab, x, y)
  color.r > 180 and color.g < 130 and color.b < 40
}

// The day's name, and the color where the fresh stem is, which changes with every hour that's
// drawn.
pub fn age_shown(tab: BrowserTab) -> (List<Text>, TestColor) {
  (tab.texts(css("output")), color_at(tab, 1, -66))
}

// A portrait's card is 166 grains wide. The pumpkin's middle is 83 across and 58 down on the first
// night's, and a grain higher for each day after that.
pub fn color_on_card(tab: BrowserTab, x: Int, y: Int, day: Int = 10) -> (Int, Int, Int) {
  card = css("#portrait-{day}")
  scale = tab.bounding_box(card).width / 166.0
  color = tab.color_at(card, F64(x + 83) * scale, F64(y + 58 - day) * scale)
  (color.r, color.g, color.b)
}

// What a card shows as wanted, as matched and as extra.
pub const blue = (143, 199, 245)
pub const gold = (255, 226, 122)
pub const red = (217, 70, 62)

// Colors from all over day 10's card, some of them along the edge of the pumpkin's shadow.
pub fn card_picture(tab: BrowserTab) -> List<(Int, Int, Int)> {
  [0, 28].flat_map(x => List.filled_by(32, step => color_on_card(tab, x, 3 * step - 47)))
}
