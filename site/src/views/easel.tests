import test_tabs { css, open_tab, wait }
import ../rules/contest { rounds }
import ../rules/cutters { Cut }
import ../rules/pumpkin { Pumpkin }
import ../testing/pixels { blue, color_on_card, gold, red }
import ../testing/playing { carve, marks_shown }
import ../testing/pointer { click_at, drag }
import ../testing/tabs { open_quick_tab }

with test_tabs

test "the card shows what's wanted, what's matched and what's extra" {
  tab = open_tab("/")
  expect color_on_card(tab, 0, 28) == blue
  click_at(tab, 0, 16)
  expect color_on_card(tab, 0, 28) == gold and color_on_card(tab, 29, 2) == gold
  expect marks_shown(tab) == ["100% alike"]

  drag(tab, (0, 16), (0, 40))
  expect color_on_card(tab, 0, 28) == blue and color_on_card(tab, 0, 51) == red
}

test "the mark is for the portrait's day, wherever the slider is" {
  tab = open_tab("/")
  click_at(tab, 0, 17)
  before = marks_shown(tab)
  expect before != ["100% alike"]
  tab.type("Day", "4")
  wait(1s)
  expect marks_shown(tab) == before
}

test "a cut through thin air doesn't change the mark" {
  set_time_limit(120s)
  tab = open_quick_tab("/?round=the-howl")
  carve(tab, rounds[4].champion)
  expect marks_shown(tab) == ["100% alike"]
  carve(tab, [Cut { cutter: :circle, y: 16, size: 7 }])
  expect tab.is_visible("Cuts: 6 of 6") and marks_shown(tab) == ["100% alike"]
}

test "a click on a portrait goes to its day" {
  (round, label, day) = each(
    ("old-faithful", "Day 10", "10"),
    ("fair-weather-friend", "First night", "0"),
    ("sweet-tooth", "Day 4", "4"),
    ("sweet-tooth", "Day 10", "10"),
  )
  tab = open_tab("/?round={round}")
  tab.type("Day", "7")
  expect tab.count(css(".portrait[aria-pressed=true]")) == 0
  tab.click(css(".portrait .day", text: label))
  expect tab.value("Day") == day and tab.texts(css(".portrait[aria-pressed=true] .day")) == [label]
}

test "each card shows both faces as they are on its own day" {
  (round, day) = each((rounds[3], 0), (rounds[5], 4))
  tab = open_tab("/?round={round.id}")
  eye = round.champion[1]
  sags = Pumpkin(round.champion).sags
  heights = sags.map(sag => sag.moved(eye.middle()).y.round().to_int_clamped())
  (then, last) = (heights[day], heights[10])
  expect color_on_card(tab, eye.x, then, day: day) == blue
  carve(tab, round.champion)
  expect color_on_card(tab, eye.x, then, day: day) == gold
  expect not [gold, red, blue].has(color_on_card(tab, eye.x, last, day: day))
  expect color_on_card(tab, eye.x, last) == gold
    and not [gold, red, blue].has(color_on_card(tab, eye.x, then))
}
