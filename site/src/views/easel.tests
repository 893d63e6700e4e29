import test_tabs { css, open_tab, wait }
import ../helpers { blue, click_at, color_on_card, drag, gold, marks_shown, red }

with test_tabs

test "the card shows what's wanted, what's matched and what's extra" {
  tab = open_tab("/")
  expect color_on_card(tab, 0, 28) == blue
  click_at(tab, 0, 16)
  expect color_on_card(tab, 0, 28) == gold and color_on_card(tab, 29, 2) == gold
  expect marks_shown(tab) == ["100% alike"]

  drag(tab, (0, 16), (0, 40))
  expect color_on_card(tab, 0, 28) == blue and color_on_card(tab, 0, 51) == red
}

test "the mark is for the portrait's day, wherever the slider is" {
  tab = open_tab("/")
  click_at(tab, 0, 17)
  before = marks_shown(tab)
  expect before != ["100% alike"]
  tab.type("Day", "4")
  wait(1s)
  expect marks_shown(tab) == before
}

test "a click on a portrait goes to its day" {
  tab = open_tab("/")
  tab.click(css(".portrait"))
  expect tab.value("Day") == "10"
}
