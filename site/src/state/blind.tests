// Until a blind round ends, the page doesn't show how cuts that haven't been entered would sag.
import test_tabs { BrowserTab, css, open_tab, wait }
import ../helpers { age_shown, blind_dare, blue, card_picture, carve, face_at, marks_shown }

with test_tabs

const why_shut = "Enter these cuts with the judge to see them sag."

fn are_days_open(tab: BrowserTab) -> Bool {
  is_open = tab.is_enabled("Day")
  expect tab.is_enabled("Play the ten days") == is_open and tab.is_visible(why_shut) != is_open
  is_open
}

test "the right cuts get no mark, no hint and no later day until they're entered" {
  set_time_limit(120s)
  tab = open_tab(blind_dare)
  tab.set_frame_rate(2)
  (portrait_alone, first_night) = (card_picture(tab), age_shown(tab))
  expect portrait_alone.has(blue) and not are_days_open(tab)
  carve(tab, face_at(16))
  expect marks_shown(tab).is_empty() and tab.count(css(".goal.reached")) == 0
  expect tab.is_disabled("Hint") and card_picture(tab) == portrait_alone

  expect not are_days_open(tab)
  tab.press("d")
  tab.click(css(".portrait"))
  wait(2s)
  expect age_shown(tab) == first_night
}

test "an ordinary round's day and hint don't carry over to a blind one" {
  tab = open_tab(blind_dare)
  tab.set_frame_rate(2)
  first_night = age_shown(tab)
  tab.click("Round 1: Old Faithful")
  tab.click("Hint")
  expect tab.has_text(css(".advice"), "green outline")
  tab.click("Play the ten days")
  wait(1s)
  tab.back()
  wait(2s)
  expect age_shown(tab) == first_night and not tab.has_text(css(".advice"), "green outline")
}
