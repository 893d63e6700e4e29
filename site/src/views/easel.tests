import test_tabs { BrowserTab, css, open_tab, wait }
import ../helpers { click_at, drag, marks_shown }

with test_tabs

// On day 10 the card is 166 grains wide, and the pumpkin's middle is 83 across and 48 down.
fn color_on_card(tab: BrowserTab, x: Int, y: Int) -> (Int, Int, Int) {
  card = css("#portrait-10")
  scale = tab.bounding_box(card).width / 166.0
  color = tab.color_at(card, F64(x + 83) * scale, F64(y + 48) * scale)
  (color.r, color.g, color.b)
}

const blue = (143, 199, 245)
const gold = (255, 226, 122)
const red = (217, 70, 62)

test "the card shows what's wanted, what's matched and what's extra" {
  tab = open_tab("/")
  expect color_on_card(tab, 0, 28) == blue
  click_at(tab, 0, 16)
  expect color_on_card(tab, 0, 28) == gold and color_on_card(tab, 29, 2) == gold
  expect marks_shown(tab) == ["100% alike"]

  drag(tab, (0, 16), (0, 40))
  expect color_on_card(tab, 0, 28) == blue and color_on_card(tab, 0, 51) == red
}

test "the mark is for the portrait's day, wherever the slider is" {
  tab = open_tab("/")
  click_at(tab, 0, 17)
  before = marks_shown(tab)
  expect before != ["100% alike"]
  tab.type("Day", "4")
  wait(1s)
  expect marks_shown(tab) == before
}

test "a click on a portrait goes to its day" {
  tab = open_tab("/")
  tab.click(css(".portrait"))
  expect tab.value("Day") == "10"
}
