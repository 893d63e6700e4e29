// What can be seen and reached in windows of every size, from a phone to a large monitor.
import test_tabs { BoundingBox, BrowserTab, css, open_tab, wait }
import ./rules/blind_contest { blind_rounds }
import ./testing/blind_play { enter_faces }
import ./testing/carvings { blind_dare }
import ./testing/playing { call_the_judge, carve }
import ./testing/pointer { touch_at }
import ./testing/tabs { open_quick_tab, open_touch_screen, scrolled, skip_frames }

with test_tabs

// Swipes from a point of the screen, so as to scroll the page down by about this much.
fn swipe(tab: BrowserTab, x: F64, y: F64, distance: F64) {
  (page, start) = (css("body"), y + scrolled(tab))
  tab.finger_down(page, x, start)
  tab.finger_move(page, x, start - distance)
  tab.finger_up()
}

fn is_on_screen(box: BoundingBox, height: Int) -> Bool {
  box.y >= 0.0 and box.y + box.height <= F64(height)
}

// Every swipe starts 40 pixels in from the screen's left side.
fn swipe_to(tab: BrowserTab, target: Str, height: Int) {
  middle = F64(height) / 2.0
  for _ in 0..12 {
    box = tab.bounding_box(target)
    if is_on_screen(box, height) { return }
    swipe(tab, 40.0, middle, (box.y + box.height / 2.0 - middle).clamp(-130.0, 130.0))
  }

  expect is_on_screen(tab.bounding_box(target), height)
}

test "on a small phone held sideways, swipes reach the tools and the portrait, and cut nothing" {
  set_time_limit(120s)
  (width, height) = each((667, 375), (568, 280))
  tab = open_touch_screen("/?round=forty-winks", width: width, height: height)
  tab.tap("Hint")
  for target in ["Size", css(".portrait")] { swipe_to(tab, target, height) }
  expect tab.is_visible("Cuts: 0 of 4")
  touch_at(tab, 0, 0)
  tab.finger_up()
  expect tab.is_visible("Cuts: 1 of 4")
}

// These lie on both sides of each width and height at which the layout changes.
const widths = [568, 620, 672, 673, 844, 992, 993, 1366, 2560]
const heights = [280, 340, 375, 450, 560, 640, 768, 1024, 1440]

test "the stage never fills more than three quarters of a touch screen" {
  set_time_limit(120s)
  tab = open_touch_screen("/", width: 568, height: 280)
  for width in widths {
    for height in heights {
      tab.resize(width, height)
      stage = tab.bounding_box(css("#stage"))
      expect stage.width * min(stage.height, F64(height)) <= 0.75 * F64(width * height)
    }
  }
}

// Scrolls as near as it can to having this place on the page at the top of the window.
fn scroll_to(tab: BrowserTab, top: F64) {
  tab.scroll_by(css("body"), 0.0, top - scrolled(tab))
  wait(1s)
}

test "with the stage in the middle of the screen, a swipe anywhere else scrolls and cuts nothing" {
  set_time_limit(120s)
  (width, height) = each((568, 280), (672, 640), (844, 290))
  tab = open_touch_screen("/?round=blind-1", width: width, height: height)
  first = tab.bounding_box(css("#stage"))
  var swipes = 0
  for across in [0.08, 0.3, 0.7, 0.92] {
    for down in [0.1, 0.5, 0.9] {
      scroll_to(tab, first.y + (first.height - F64(height)) / 2.0)
      (x, y, before) = (across * F64(width), down * F64(height), scrolled(tab))
      finger = BoundingBox { x, y, width: 1.0, height: 1.0 }
      if finger.overlaps(tab.bounding_box(css("#stage"))) { continue }
      swipe(tab, x, y, if down < 0.5 { -60.0 } else { 60.0 })
      expect scrolled(tab) != before and tab.is_visible("Cuts: 0 of 4")
      swipes += 1
    }
  }

  expect swipes >= 3
}

// Scrolls it to the top of the window. Pointing at a place fails if anything else is over it.
fn expect_seen_whole(tab: BrowserTab, target: Str, height: Int) {
  scroll_to(tab, scrolled(tab) + tab.bounding_box(target).y - 4.0)
  box = tab.bounding_box(target)
  expect is_on_screen(box, height)
  for (x, y) in [(5.0, 5.0), (5.0, box.height - 5.0), (box.width - 5.0, box.height - 5.0)] {
    tab.point_at(target, x, y)
  }

  expect tab.bounding_box(target) == box and not tab.overflows_horizontally(css("html"))
}

fn win_blind_round_1(tab: BrowserTab) {
  skip_frames(tab)
  carve(tab, blind_rounds[0].champion)
  expect call_the_judge(tab) == "Blue ribbon"
  tab.click("Keep carving")
}

test "on a wide phone held sideways, a blind portrait can be seen whole, before and after the end" {
  set_time_limit(120s)
  height = each(340, 290)
  tab = open_touch_screen("/?round=blind-80", width: 844, height: height)
  expect_seen_whole(tab, css(".portrait"), height)
  tab.visit("/?round=blind-1")
  win_blind_round_1(tab)
  for target in [css(".portrait"), "Copy the result"] { expect_seen_whole(tab, target, height) }
}

test "on a laptop, a blind portrait and the judge's button show together without scrolling" {
  tab = open_tab("/?round=blind-80")
  tab.resize(1366, 768)
  portrait = tab.bounding_box(css(".portrait"))
  expect is_on_screen(portrait, 768) and is_on_screen(tab.bounding_box("Call the judge"), 768)
  expect not portrait.overlaps(tab.bounding_box(css(".entry")))
}

test "in any window and any kind of round, each portrait and the judge can be seen uncovered" {
  set_time_limit(120s)
  (round, cards, button): (Str, List<Int>, Str) = each(
    ("two-faced", [0, 10], "Call the judge"),
    ("own-patch", [10], "Copy the dare"),
    ("blind-80", [10], "Call the judge"),
    ("blind-1", [10], "Blind round 2"),
  )
  tab = open_touch_screen("/?round={round}")
  if round == "blind-1" { win_blind_round_1(tab) } else { tab.tap("Make cut 1") }
  for width in [568, 673, 1366] {
    for height in [280, 319, 320, 420, 543, 544, 768] {
      tab.resize(width, height)
      for day in cards {
        expect_seen_whole(tab, css(".portrait:has(#portrait-{day})"), height)
      }

      expect_seen_whole(tab, button, height)
    }
  }
}

test "the page fits a phone, a tablet and a laptop" {
  tab = open_tab(each("/?round=two-faced", "/?round=own-patch", "/?round=blind-100"))
  for (width, height) in [(340, 700), (768, 1024), (1366, 680)] {
    tab.resize(width, height)
    expect not tab.overflows_horizontally(css("html"))
    expect tab.bounding_box(css("#stage")).width > 300.0
    (stage, button) = (tab.bounding_box(css("#stage")), tab.bounding_box("Save a picture"))
    expect (button.y - (stage.y + stage.height)).abs() < 80.0
    expect not button.overlaps(tab.bounding_box(css(".advice")))
    for box in [button, tab.bounding_box(css("output"))] {
      expect stage.x < box.x and box.x + box.width < stage.x + stage.width
    }
  }
}

test "on a phone, calling the judge brings the pumpkin into view" {
  tab = open_tab("/")
  tab.resize(390, 560)
  tab.click("Call the judge")
  expect tab.bounding_box(css("#stage")).y >= -1.0
}

test "on a phone, a blind portrait, the pumpkin, Turn and Size share a screen" {
  set_time_limit(120s)
  tab = open_quick_tab(blind_dare)
  tab.resize(390, 800)
  for smiles in [List<Int>(), [20], [16]] {
    _ = enter_faces(tab, smiles)
    size = tab.bounding_box("Size")
    expect size.y + size.height - tab.bounding_box(css(".portrait")).y <= 780.0
    expect not tab.overflows_horizontally(css("html"))
  }
}

test "the board of blind rounds fits a phone" {
  tab = open_tab("/")
  tab.resize(340, 700)
  tab.click("Blind rounds")
  expect not tab.overflows_horizontally(css(".board, .tile"))
  tab.click("Blind round 100, 0 pumpkins used")
  expect tab.texts(css(".round h2")) == ["Blind Round 100"]
}
