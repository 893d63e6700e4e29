import test_tabs { css, open_tab }

with test_tabs

test "the help lists the keys, which do nothing while it's open" {
  tab = open_tab("/")
  tab.click("How to play")
  expect tab.has_text(css("dialog"), "Nudge left")
  tab.press("d")
  tab.click("Back to the pumpkin")
  expect tab.count(css("dialog")) == 0 and tab.value("Day") == "0"
}

test "the help says what wins, and explains blind rounds and pictures" {
  tab = open_tab("/")
  tab.resize(390, 800)
  tab.click("How to play")
  expect tab.bounding_box(css("dialog h2")).y > 0.0
  for words in [
    "60% on every portrait wins a yellow ribbon, 75% a red and 88% a blue.",
    "A portrait doesn't have to be all gold.",
    "You get five pumpkins and no hints",
    "“Save a picture”, by the pumpkin",
  ] {
    expect tab.has_text(css("dialog"), words)
  }
}
