// Moving through the days.
import test_tabs { css, open_tab, wait }
import ../rules/cutters { Cut }
import ../rules/geometry { Point }
import ../rules/pumpkin { Pumpkin }
import ../testing/pixels { is_lit }
import ../testing/playing { carve }
import ../testing/pointer { click_at }
import ../testing/tabs { open_quick_tab }

with test_tabs

test "the Day slider ages the face, and takes it back" {
  tab = open_tab("/")
  click_at(tab, 0, 16)
  expect tab.texts(css("output")) == ["First night"]
  expect is_lit(tab, 28, -24) and not is_lit(tab, 29, 0)
  tab.type("Day", "10")
  wait(1s)
  expect tab.texts(css("output")) == ["Day 10"]
  expect not is_lit(tab, 28, -24) and is_lit(tab, 29, 0)
  tab.type("Day", "0")
  wait(1s)
  expect is_lit(tab, 28, -24) and not is_lit(tab, 29, 0)
}

test "on each day the page draws that day's face, whichever day it came from" {
  set_time_limit(120s)
  tab = open_quick_tab("/?round=own-patch")

  // Out on the cheek, this sinks by about two grains a day.
  eye = Cut { cutter: :circle, x: 48, y: -10 }
  carve(tab, [eye])
  tab.press("escape")
  tab.hover("Day")
  pumpkin = Pumpkin([eye])
  for day in [5, 10, 0, 9, 1, 2, 8, 7, 3, 6, 4] {
    tab.type("Day", "{day}")
    wait(2s)
    (top, bottom) = (Point { x: 48.0, y: -21.0 }, Point { x: 48.0, y: 1.0 })
    for (lip, inward) in [(top, 1), (bottom, -1)] {
      place = pumpkin.sags[day].moved(lip)
      (x, y) = (place.x.round().to_int_clamped(), place.y.round().to_int_clamped())
      expect is_lit(tab, x, y + inward) and not is_lit(tab, x, y - inward)
    }
  }
}

test "the days play through to the last, unless they're paused" {
  tab = open_quick_tab("/")
  tab.click("Play the ten days")
  wait(1s)
  expect tab.is_focused("Pause")
  tab.click("Pause")
  wait(1s)
  expect tab.value("Day") == "3"
  tab.click("Play the ten days")
  wait(4s)
  expect tab.value("Day") == "10" and tab.is_visible("Play the ten days")
}

test "the keys step a day at a time, and stop at the first and the last" {
  tab = open_quick_tab("/")
  tab.press("a")
  expect tab.value("Day") == "0"
  tab.type("Day", "10")
  for (key, day) in [("d", "10"), ("a", "9"), ("a", "8"), ("d", "9")] {
    tab.press(key)
    expect tab.value("Day") == day
  }
}
