import test_tabs { css, open_tab, wait }
import ../rules/blind_contest { blind_rounds }
import ../testing/blind_play { expect_shelf }
import ../testing/playing { carve }
import ../testing/tabs { open_quick_tab }

with test_tabs

test "the board has 100 rounds, and each has its own address" {
  tab = open_tab("/")
  tab.click("Blind rounds")
  expect tab.texts(css(".tile")) == List.filled_by(100, index => "{index + 1}")
  tab.click("Blind round 77, 0 pumpkins used")
  expect tab.address() == "/?round=blind-77" and tab.count(css("dialog")) == 0
  tab.reload()
  expect tab.texts(css(".round h2")) == ["Blind Round 77"] and tab.is_visible("Cuts: 0 of 7")
  expect tab.texts(css(".portrait .day")) == ["Day 10"] and tab.is_disabled("Day")
  expect_shelf(tab, [], 5)
}

test "the board shows a pumpkin as used at once, and its ribbon after the verdict" {
  set_time_limit(120s)
  tab = open_quick_tab("/?round=blind-2")
  carve(tab, blind_rounds[1].champion)
  for button in ["Call the judge", "Blind rounds"] { tab.click(button) }
  expect tab.is_visible("Blind round 2, 1 pumpkin used") and tab.count(css(".won")) == 0
  wait(4s)
  tab.reload()
  tab.click("Blind rounds")
  expect tab.name_of(css(".won.ribbon-blue")) == "Blind round 2, blue ribbon, 1 pumpkin used"
  expect tab.count(css(".used")) == 1 and tab.count(css(".won .used")) == 1
}
