// Ways for the page tests to touch and read the pumpkin, by places in grains.
import test_tabs { BrowserTab, TestColor, css, open_blank_tab, open_tab, wait }
import ./rules/cutters { Cut }
import ./rules/progress { Progress }
import ./testing/carvings { blind_dare, face_at }

// The stage is 220 grains wide, and the pumpkin's middle is 110 across and 90 down.
fn on_stage(tab: BrowserTab, x: Int, y: Int) -> (F64, F64) {
  scale = tab.bounding_box(css("#stage")).width / 220.0
  (F64(x + 110) * scale, F64(y + 90) * scale)
}

pub fn color_at(tab: BrowserTab, x: Int, y: Int) -> TestColor {
  (across, down) = on_stage(tab, x, y)
  tab.color_at(css("#stage"), across, down)
}

// Whether candlelight shows at this place.
pub fn is_lit(tab: BrowserTab, x: Int, y: Int) -> Bool {
  color = color_at(tab, x, y)
  color.r > 250 and color.g > 170
}

pub fn is_orange(tab: BrowserTab, x: Int, y: Int) -> Bool {
  color = color_at(tab, x, y)
  color.r > 180 and color.g < 130 and color.b < 40
}

pub fn point_to(tab: BrowserTab, x: Int, y: Int) {
  (across, down) = on_stage(tab, x, y)
  tab.point_at(css("#stage"), across, down)
}

pub fn click_at(tab: BrowserTab, x: Int, y: Int) { drag(tab, (x, y), (x, y)) }

pub fn drag(tab: BrowserTab, from: (Int, Int), to: (Int, Int)) {
  point_to(tab, from.0, from.1)
  tab.pointer_down()
  point_to(tab, to.0, to.1)
  tab.pointer_up()
}

pub fn open_touch_screen(address: Str, width: Int, height: Int) -> BrowserTab {
  tab = open_blank_tab()
  tab.add_touch_screen()
  tab.resize(width, height)
  tab.visit(address)
  tab
}

// How far down the page has been scrolled.
pub fn scrolled(tab: BrowserTab) -> F64 { -tab.bounding_box(css(".page")).y }

pub fn touch_at(tab: BrowserTab, x: Int, y: Int, finger: Int = 1) {
  (across, down) = on_stage(tab, x, y)
  tab.finger_down(css("#stage"), across, down, finger: finger)
}

pub fn slide_to(tab: BrowserTab, x: Int, y: Int, finger: Int = 1) {
  (across, down) = on_stage(tab, x, y)
  tab.finger_move(css("#stage"), across, down, finger: finger)
}

pub fn expect_openings(tab: BrowserTab, count: Int) {
  expect tab.name_of(css("#stage")) == "Your pumpkin, with {count.with_noun("opening", "openings")}"
}

pub fn marks_shown(tab: BrowserTab) -> List<Text> { tab.texts(css(".mark")) }

// The day's name, and the color where the fresh stem is, which changes with every hour that's
// drawn.
pub fn age_shown(tab: BrowserTab) -> (List<Text>, TestColor) {
  (tab.texts(css("output")), color_at(tab, 1, -66))
}

// Goes to the last day, and waits for the picture to get there.
pub fn let_it_sag(tab: BrowserTab) {
  tab.click(css(".portrait .day", text: "Day 10"))
  wait(2s)
}

pub fn saved_progress(tab: BrowserTab) -> Progress {
  text = tab.stored(:local, "progress") else return Progress()
  Progress.from_text(text) else panic("the page saved something that it can't read")
}

// Stamps each cut away from the others, and then drags it into place.
pub fn carve(tab: BrowserTab, cuts: [Cut]) {
  for cut in cuts {
    tab.click(cut.cutter.label)
    tab.type("Turn", "{cut.turn}")
    tab.type("Size", "{cut.size}")
    drag(tab, (0, -50), (cut.x, cut.y))
  }
}

// Returns the verdict's heading.
pub fn call_the_judge(tab: BrowserTab) -> Text {
  tab.click("Call the judge")
  wait(4s)
  tab.texts(css(".verdict h2")).join("")
}

// A portrait's card is 166 grains wide. The pumpkin's middle is 83 across and 58 down on the first
// night's, and a grain higher for each day after that.
pub fn color_on_card(tab: BrowserTab, x: Int, y: Int, day: Int = 10) -> (Int, Int, Int) {
  card = css("#portrait-{day}")
  scale = tab.bounding_box(card).width / 166.0
  color = tab.color_at(card, F64(x + 83) * scale, F64(y + 58 - day) * scale)
  (color.r, color.g, color.b)
}

pub const blue = (143, 199, 245)
pub const gold = (255, 226, 122)
pub const red = (217, 70, 62)

// Colors from all over day 10's card, some of them along the edge of the pumpkin's shadow.
pub fn card_picture(tab: BrowserTab) -> List<(Int, Int, Int)> {
  [0, 28].flat_map(x => List.filled_by(32, step => color_on_card(tab, x, 3 * step - 47)))
}

// Carves the face with its smile at this height, or moves the smile there.
pub fn make_face(tab: BrowserTab, smile: Int) {
  if tab.is_visible("Cut 3: smile") {
    tab.click("Cut 3: smile")
    words = tab.attribute("Cut 3: smile", "title") else panic("no place")
    drag(tab, (0, words.cut(' ').0.to_int() else panic("not a face")), (0, smile))
  } else {
    carve(tab, face_at(smile))
  }
}

// Enters each face in turn, and returns the verdicts.
pub fn enter_faces(tab: BrowserTab, smiles: [Int]) -> List<Text> {
  var verdicts = List<Text>()
  for smile in smiles {
    make_face(tab, smile)
    heading = call_the_judge(tab)
    verdicts.push("{tab.texts(css(".verdict b")).join("")} {heading}")
    tab.press("escape")
  }

  verdicts
}

pub fn open_blind(address: Str = blind_dare, browser: Str = "tab") -> BrowserTab {
  tab = open_tab(address, browser: browser)
  tab.set_frame_rate(1)
  tab
}

// The marks on the shelf, and how many pumpkins the page says are left.
pub fn expect_shelf(tab: BrowserTab, marks: [Text], left: Int) {
  expect tab.texts(css(".shelf button")) == marks
  expect tab.texts(css("#pumpkins-left")) == ["{left.with_noun("pumpkin", "pumpkins")} left"]
}

pub fn ribbon_shown(tab: BrowserTab) -> Text? {
  if tab.count(css(".pinned")) == 0 { none } else { tab.name_of(css(".pinned svg")) }
}

// Which pumpkin the card names, and its mark.
pub fn card_caption(tab: BrowserTab) -> Text { tab.texts(css(".whose, .mark")).join(": ") }
