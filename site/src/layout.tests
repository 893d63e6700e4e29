// What can be seen and reached in a window of any size, from 568 by 280 up.
import test_tabs { BoundingBox, BrowserTab, css }
import ./helpers { open_touch_screen, scrolled, touch_at }

with test_tabs

// Swipes from a point of the screen, so as to scroll the page down by about this much.
fn swipe(tab: BrowserTab, x: F64, y: F64, distance: F64) {
  (page, start) = (css("body"), y + scrolled(tab))
  tab.finger_down(page, x, start)
  tab.finger_move(page, x, start - distance)
  tab.finger_up()
}

fn is_on_screen(box: BoundingBox, height: Int) -> Bool {
  box.y >= 0.0 and box.y + box.height <= F64(height)
}

// Every swipe starts 40 pixels in from the screen's left side.
fn swipe_to(tab: BrowserTab, target: Str, height: Int) {
  middle = F64(height) / 2.0
  for _ in 0..12 {
    box = tab.bounding_box(target)
    if is_on_screen(box, height) { return }
    swipe(tab, 40.0, middle, (box.y + box.height / 2.0 - middle).clamp(-130.0, 130.0))
  }

  expect is_on_screen(tab.bounding_box(target), height)
}

test "on a small phone held sideways, swipes reach the tools and the portrait, and cut nothing" {
  set_time_limit(120s)
  (width, height) = each((667, 375), (568, 280))
  tab = open_touch_screen("/?round=forty-winks", width, height)
  tab.tap("Hint")
  for target in ["Size", css(".portrait")] { swipe_to(tab, target, height) }
  expect tab.is_visible("Cuts: 0 of 4")
  touch_at(tab, 0, 0)
  tab.finger_up()
  expect tab.is_visible("Cuts: 1 of 4")
}
