// Only a fresh pumpkin is cut, so a change to the cuts goes back to the first night.
import test_tabs { css, open_tab }
import ../helpers { age_shown, click_at, let_it_sag, marks_shown, saved_progress }
import ../rules/contest { rounds }
import ../rules/cutters { Cut }

with test_tabs

test "a nudge or an Undo goes back to the first night, and turning the next cut doesn't" {
  tab = open_tab("/")
  tab.set_frame_rate(2)
  first_night = age_shown(tab)
  click_at(tab, 0, 20)
  expect marks_shown(tab) == ["55% alike"]

  let_it_sag(tab)
  last_night = age_shown(tab)
  tab.press("up")
  expect age_shown(tab) == first_night and marks_shown(tab) == ["64% alike"]
  expect saved_progress(tab).cuts_for(rounds[0]).last() == Cut { cutter: :smile, y: 19 }

  let_it_sag(tab)
  tab.press("ctrl+z")
  expect age_shown(tab) == first_night and marks_shown(tab) == ["55% alike"]

  let_it_sag(tab)
  for key in ["escape", "e"] { tab.press(key) }
  expect tab.texts(css("#turn")) == ["5°"] and marks_shown(tab) == ["55% alike"]
  expect age_shown(tab) == last_night and tab.value("Day") == "10"
}
