// What the keys do to a drag.
import random
import test_tabs { BrowserTab, open_tab, wait }
import ../rules/contest { own_patch, rounds }
import ../rules/cutters { Cut }
import ../testing/pixels { age_shown }
import ../testing/playing { expect_cuts, marks_shown, saved_progress }
import ../testing/pointer { click_at, point_to, press_at }
import ../testing/tabs { open_quick_tab }

with test_tabs

test "a cut that's turned and sized in a drag follows the pointer, and is one step to undo" {
  tab = open_tab("/")
  press_at(tab, 0, 30)
  point_to(tab, 0, 25)
  for key in ["e", "w"] { tab.press(key) }
  point_to(tab, 0, 16)
  tab.pointer_up()
  smile = Cut { cutter: :smile, y: 16, turn: 1, size: 6 }
  expect saved_progress(tab).cuts_for(rounds[0]) == rounds[0].first_cuts() + [smile]
  expect marks_shown(tab) == ["72% alike"]
  tab.click("Undo")
  expect saved_progress(tab).cuts_for(rounds[0]) == rounds[0].first_cuts()
  expect marks_shown(tab) == ["19% alike"]
}

test "Escape takes back a drag along with its turn" {
  tab = open_tab("/")
  click_at(tab, 0, 16)
  press_at(tab, 0, 16)
  point_to(tab, 0, 25)
  for key in ["e", "escape"] { tab.press(key) }
  tab.pointer_up()
  expect saved_progress(tab).cuts_for(rounds[0]).last() == Cut { cutter: :smile, y: 16 }
  expect marks_shown(tab) == ["100% alike"]
}

test "the days' keys do nothing during a drag" {
  tab = open_quick_tab("/")
  first_night = age_shown(tab)
  press_at(tab, 0, 30)
  tab.press("d")

  // The next move would go back to the first night anyway, so this has to look before it.
  wait(1s)
  expect age_shown(tab) == first_night
  point_to(tab, 0, 16)
  expect age_shown(tab) == first_night
  tab.pointer_up()
  expect age_shown(tab) == first_night and marks_shown(tab) == ["100% alike"]
}

type Hold = stamping | carrying | turning
type Step = move | turn_left | turn_right | grow | shrink

// Takes a step of a drag on the page, and returns what the cut should then be.
fn take_step(tab: BrowserTab, cut: Cut, hold: Hold, step: Step, choice: Int) -> Cut {
  if step == :move and hold == :turning {
    (x, y, turn) = [(0, -30, 0), (30, -30, 9), (30, 0, 18), (-30, 30, -27)][choice % 4]
    point_to(tab, x, y)
    return Cut { ..cut, turn }
  }

  if step == :move {
    (x, y) = (choice % 41 - 20, choice / 41 % 41 - 20)
    point_to(tab, x, y)
    return Cut { ..cut, x, y }
  }

  (key, changed) = match step {
    :turn_left => ("q", Cut { ..cut, turn: cut.turn - 1 })
    :turn_right => ("e", Cut { ..cut, turn: cut.turn + 1 })
    :grow => ("w", Cut { ..cut, size: cut.size + 1 })
    else => ("s", Cut { ..cut, size: cut.size - 1 })
  }

  tab.press(key)
  changed
}

test "any drag goes on through turns and sizes, and is kept or taken back as a whole" {
  set_time_limit(120s)
  (hold, is_kept) = (each(Hold.all), each(true, false))
  tab = open_tab("/?round=own-patch")
  var cut = Cut { cutter: :triangle }
  before: List<Cut> = if hold == :stamping { [] } else { [cut] }
  if hold != :stamping { click_at(tab, 0, 0) }
  press_at(tab, 0, if hold == :turning { -25 } else { 0 })

  var steps: List<Step> = Step.all + [:move, :turn_right, :grow]
  var dice = random.new(2 * Int(hold) + if is_kept { 1 } else { 0 })
  dice.shuffle(edit steps)
  for step in steps + [:move] {
    cut = take_step(tab, cut, hold, step, dice.below(10000))
    expect_cuts(tab, [cut])
    expect saved_progress(tab).cuts_for(own_patch) == before
  }

  if not is_kept { tab.press("escape") }
  tab.pointer_up()
  expect saved_progress(tab).cuts_for(own_patch) == if is_kept { [cut] } else { before }
  if is_kept { tab.click("Undo") }
  expect_cuts(tab, before)
  expect tab.is_enabled("Undo") == (hold != :stamping) and tab.is_enabled("Redo") == is_kept
}

test "the other keys that change a cut put it down" {
  cut = Cut { cutter: :triangle, x: 20, y: 10 }
  (key, cuts): (Str, List<Cut>) = each(
    ("left", [Cut { ..cut, x: 19 }]),
    ("right", [Cut { ..cut, x: 21 }]),
    ("up", [Cut { ..cut, y: 9 }]),
    ("down", [Cut { ..cut, y: 11 }]),
    ("m", [cut, Cut { ..cut, x: -20 }]),
  )
  tab = open_tab("/?round=own-patch")
  press_at(tab, 20, 10)
  tab.press(key)
  point_to(tab, 0, -20)
  expect_cuts(tab, cuts)
  expect saved_progress(tab).cuts_for(own_patch) == cuts
}
