import test_tabs { css, open_tab }
import ../testing/playing { expect_openings, marks_shown }
import ../testing/pointer { click_at }

with test_tabs

test "each round has its own pumpkin, cutters and portraits" {
  tab = open_tab("/")
  click_at(tab, 0, 16)
  tab.type("Day", "6")
  tab.click("Round 4: Fair-Weather Friend")
  expect tab.texts(css(".cutters button")) == ["Wedge", "Grin"]
  expect tab.texts(css(".portrait .day")) == ["First night", "Day 10"]
  expect tab.value("Day") == "0" and tab.is_disabled("Undo")
  expect_openings(tab, 0)
  tab.back()
  expect marks_shown(tab) == ["100% alike"]
}
