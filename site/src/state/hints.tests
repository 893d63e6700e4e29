import test_tabs { css, open_tab, wait }
import ../testing/pixels { is_orange }
import ../testing/playing { carve }

with test_tabs

test "a hint outlines one missing cut, until it's made" {
  tab = open_tab("/?round=the-charmer")
  carve(tab, [Cut { cutter: :circle, x: -26, y: -16, turn: 9, size: 6 }])
  expect is_orange(tab, 28, -20)
  tab.type("Day", "5")
  tab.click("Hint")
  wait(1s)
  expect tab.texts(css(".advice")) == ["Fill the green outline with the moon, size 5, turned 170°."]
  expect not is_orange(tab, 28, -20) and tab.is_disabled("Hint")

  carve(tab, [Cut { cutter: :moon, x: 28, y: -20, turn: 34 }])
  expect tab.texts(css(".advice")) == ["Drag the cut to move it, or its knob to turn it."]
  expect tab.is_enabled("Hint")
}
