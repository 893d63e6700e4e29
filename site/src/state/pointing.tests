// What the keys do to a drag.
import test_tabs { BrowserTab, open_tab }
import ../helpers { click_at, marks_shown, point_to, saved_progress }
import ../rules/contest { rounds }
import ../rules/cutters { Cut }

with test_tabs

fn press_at(tab: BrowserTab, x: Int, y: Int) {
  point_to(tab, x, y)
  tab.pointer_down()
}

test "a cut that's turned and sized in a drag follows the pointer, and is one step to undo" {
  tab = open_tab("/")
  press_at(tab, 0, 30)
  point_to(tab, 0, 25)
  for key in ["e", "w"] { tab.press(key) }
  point_to(tab, 0, 16)
  tab.pointer_up()
  smile = Cut { cutter: :smile, y: 16, turn: 1, size: 6 }
  expect saved_progress(tab).cuts_for(rounds[0]) == rounds[0].first_cuts() + [smile]
  expect marks_shown(tab) == ["72% alike"]
  tab.click("Undo")
  expect saved_progress(tab).cuts_for(rounds[0]) == rounds[0].first_cuts()
  expect marks_shown(tab) == ["19% alike"]
}

test "Escape takes back a drag along with its turn" {
  tab = open_tab("/")
  click_at(tab, 0, 16)
  press_at(tab, 0, 16)
  point_to(tab, 0, 25)
  for key in ["e", "escape"] { tab.press(key) }
  tab.pointer_up()
  expect saved_progress(tab).cuts_for(rounds[0]).last() == Cut { cutter: :smile, y: 16 }
  expect marks_shown(tab) == ["100% alike"]
}
