import test_tabs { css, open_blank_tab, open_tab }
import ../testing/playing { expect_openings, marks_shown }
import ../testing/pointer { click_at }

with test_tabs

test "each round has its own pumpkin, cutters and portraits" {
  tab = open_tab("/")
  click_at(tab, 0, 16)
  tab.type("Day", "6")
  tab.click("Round 4: Fair-Weather Friend")
  expect tab.texts(css(".cutters button")) == ["Wedge", "Grin"]
  expect tab.texts(css(".portrait .day")) == ["First night", "Day 10"]
  expect tab.value("Day") == "0" and tab.is_disabled("Undo")
  expect_openings(tab, 0)
  tab.back()
  expect marks_shown(tab) == ["100% alike"]
}

test "a reload keeps the round and its cuts, as they were after an undo" {
  tab = open_tab("/")
  tab.click("Round 2: Forty Winks")
  for x in [-30, 30] { click_at(tab, x, 0) }
  tab.click("Undo")
  tab.reload()
  expect tab.texts(css(".round h2")) == ["Forty Winks"]
  expect_openings(tab, 1)
}

test "a second tab's cuts show in the first, whose Undo can't erase them" {
  (first, second) = (open_tab("/"), open_tab("/"))
  click_at(first, 0, 30)
  expect_openings(second, 3)
  second.click("Triangle")
  click_at(second, 0, -35)
  expect_openings(first, 4)
  expect first.is_disabled("Undo")

  // Work on another round leaves this one's history alone.
  first.click("Round 2: Forty Winks")
  click_at(first, 0, 0)
  expect second.is_enabled("Undo")
  expect_openings(second, 4)
}

test "a round that doesn't exist, or saved text that's damaged, gives the first round" {
  tab = open_blank_tab()
  tab.store(:local, "progress", `{"carvings":{"old-faithful":[{"cutter":"smile","size":900}]}}`)
  tab.visit("/?round=nonsense")
  expect tab.texts(css(".round h2")) == ["Old Faithful"]
  expect_openings(tab, 2)
}
