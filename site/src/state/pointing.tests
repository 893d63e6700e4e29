// What a mouse or a finger does on the pumpkin, and what the keys do to a drag.
import random
import test_tabs { BrowserTab, open_tab, wait }
import ../rules/contest { own_patch, rounds }
import ../rules/cutters { Cut }
import ../testing/pixels { age_shown, is_lit }
import ../testing/playing { expect_cuts, expect_openings, marks_shown, readings, saved_cuts }
import ../testing/pointer { click_at, drag, point_to, press_at, slide_to, touch_at }
import ../testing/tabs { open_quick_tab, open_touch_screen }

with test_tabs

test "a click on bare shell stamps the chosen cutter there" {
  tab = open_tab("/")
  expect tab.is_visible("Click the pumpkin to stamp the smile.")
  tab.click("Triangle")
  click_at(tab, -40, 20)
  expect is_lit(tab, -42, 14) and is_lit(tab, -49, 26) and not is_lit(tab, -49, 12)
  expect_openings(tab, 3)
}

test "a cut is carried by the point that was grabbed, and leaves no hole behind" {
  tab = open_tab("/")
  drag(tab, (36, -11), (8, 30))
  expect not is_lit(tab, 28, -15) and is_lit(tab, 3, 23) and not is_lit(tab, 8, 36)
  expect_openings(tab, 2)
}

test "the knob turns a cut" {
  tab = open_tab("/")
  click_at(tab, 28, -18)
  drag(tab, (28, -43), (28, 30))
  expect is_lit(tab, 37, -24) and not is_lit(tab, 37, -12)
}

// Round 1's right-hand eye has its knob at (28, -43), and its lower edge at y = -9.

test "a finger reaches the knob from seven grains away" {
  tab = open_touch_screen("/")
  tab.tap("Cut 2: triangle")
  touch_at(tab, 21, -43)
  slide_to(tab, 58, -18)
  tab.finger_up()
  expect readings(tab) == ["90°", "5"] and tab.is_visible("Cuts: 2 of 4")
  expect saved_cuts(tab)[1] == Cut { cutter: :triangle, x: 28, y: -18, turn: 18 }
}

test "a mouse misses the knob from seven grains away, and stamps a cut" {
  tab = open_tab("/")
  tab.click("Cut 2: triangle")
  click_at(tab, 21, -43)
  expect saved_cuts(tab) == rounds[0].first_cuts() + [Cut { cutter: :triangle, x: 21, y: -40 }]
}

test "a click one grain outside a cut selects it, and one three grains outside stamps another" {
  tab = open_tab("/")
  click_at(tab, 28, -8)
  expect tab.attribute("Cut 2: triangle", "aria-pressed") == "true"
  expect saved_cuts(tab) == rounds[0].first_cuts()
  tab.press("escape")
  click_at(tab, 28, -6)
  expect saved_cuts(tab) == rounds[0].first_cuts() + [Cut { cutter: :triangle, x: 28, y: -6 }]
}

test "nothing is cut off the pumpkin, past the limit, or on a later day" {
  tab = open_tab("/")
  click_at(tab, -100, 0)
  tab.type("Day", "4")
  click_at(tab, 0, 20)
  expect tab.value("Day") == "0"
  expect_openings(tab, 2)

  tab.click("Triangle")
  for x in [-40, 0, 40] { click_at(tab, x, 25) }
  expect_openings(tab, 4)
  expect tab.is_visible("You have no cuts left. Move one, or remove it.")
}

test "a touch on the pumpkin that's interrupted is taken back" {
  tab = open_touch_screen("/")
  touch_at(tab, 28, -18)
  slide_to(tab, 28, 20)
  expect is_lit(tab, 32, 22)
  tab.cancel_touch()
  expect is_lit(tab, 32, -15) and not is_lit(tab, 32, 22)

  touch_at(tab, 0, 20)
  expect_openings(tab, 3)
  tab.cancel_touch()
  expect_openings(tab, 2)
}

test "a drag ends where it is when the window loses the focus" {
  tab = open_tab("/")
  press_at(tab, 28, -18)
  point_to(tab, 28, 20)

  // The button is let go in another window, so the page never hears of it.
  tab.hide()
  tab.show()
  point_to(tab, -20, 20)
  expect is_lit(tab, 32, 22) and not is_lit(tab, -16, 22) and tab.is_enabled("Undo")

  // It does so every time, and the cut is saved.
  tab.pointer_up()
  press_at(tab, 28, 20)
  point_to(tab, -20, 20)
  tab.hide()
  tab.show()
  point_to(tab, 28, 20)
  tab.reload()
  expect is_lit(tab, -16, 22) and not is_lit(tab, 32, 22)
}

test "a second finger neither cuts nor steals the drag" {
  tab = open_touch_screen("/")
  touch_at(tab, 28, -18)
  touch_at(tab, -30, 20, finger: 2)
  slide_to(tab, -30, 30, finger: 2)
  tab.finger_up(finger: 2)
  slide_to(tab, 28, 20)
  tab.finger_up()
  expect is_lit(tab, 32, 22) and not is_lit(tab, -26, 30)
  expect_openings(tab, 2)
}

test "a whole drag is one step to undo, and selecting is none" {
  tab = open_tab("/")
  click_at(tab, 28, -18)
  expect tab.is_disabled("Undo")
  drag(tab, (28, -18), (28, 20))
  tab.press("ctrl+z")
  expect is_lit(tab, 32, -15) and not is_lit(tab, 32, 22) and tab.is_disabled("Undo")
  tab.click("Redo")
  expect is_lit(tab, 32, 22) and tab.is_disabled("Redo")
}

test "Escape takes back a drag, and Delete ends one" {
  key = each("escape", "delete")
  tab = open_tab("/")
  press_at(tab, 28, -18)
  point_to(tab, 28, 20)
  tab.press(key)
  point_to(tab, -20, 20)
  tab.pointer_up()
  expect not is_lit(tab, 32, 22) and not is_lit(tab, -16, 22)
  expect is_lit(tab, 32, -15) == (key == "escape")
}

test "a cut that's turned and sized in a drag follows the pointer, and is one step to undo" {
  tab = open_tab("/")
  press_at(tab, 0, 30)
  point_to(tab, 0, 25)
  for key in ["e", "w"] { tab.press(key) }
  point_to(tab, 0, 16)
  tab.pointer_up()
  smile = Cut { cutter: :smile, y: 16, turn: 1, size: 6 }
  expect saved_cuts(tab) == rounds[0].first_cuts() + [smile]
  expect marks_shown(tab) == ["72% alike"]
  tab.click("Undo")
  expect saved_cuts(tab) == rounds[0].first_cuts()
  expect marks_shown(tab) == ["19% alike"]
}

test "Escape takes back a drag along with its turn" {
  tab = open_tab("/")
  click_at(tab, 0, 16)
  press_at(tab, 0, 16)
  point_to(tab, 0, 25)
  for key in ["e", "escape"] { tab.press(key) }
  tab.pointer_up()
  expect saved_cuts(tab).last() == Cut { cutter: :smile, y: 16 }
  expect marks_shown(tab) == ["100% alike"]
}

test "the days' keys do nothing during a drag" {
  tab = open_quick_tab("/")
  first_night = age_shown(tab)
  press_at(tab, 0, 30)
  tab.press("d")

  // The next move would go back to the first night anyway, so this has to look before it.
  wait(1s)
  expect age_shown(tab) == first_night
  point_to(tab, 0, 16)
  expect age_shown(tab) == first_night
  tab.pointer_up()
  expect age_shown(tab) == first_night and marks_shown(tab) == ["100% alike"]
}

type Hold = stamping | carrying | turning
type Step = move | turn_left | turn_right | grow | shrink

// Takes a step of a drag on the page, and returns what the cut should then be.
fn take_step(tab: BrowserTab, cut: Cut, hold: Hold, step: Step, choice: Int) -> Cut {
  if step == :move and hold == :turning {
    (x, y, turn) = [(0, -30, 0), (30, -30, 9), (30, 0, 18), (-30, 30, -27)][choice % 4]
    point_to(tab, x, y)
    return Cut { ..cut, turn }
  }

  if step == :move {
    (x, y) = (choice % 41 - 20, choice / 41 % 41 - 20)
    point_to(tab, x, y)
    return Cut { ..cut, x, y }
  }

  (key, changed) = match step {
    :turn_left => ("q", Cut { ..cut, turn: cut.turn - 1 })
    :turn_right => ("e", Cut { ..cut, turn: cut.turn + 1 })
    :grow => ("w", Cut { ..cut, size: cut.size + 1 })
    else => ("s", Cut { ..cut, size: cut.size - 1 })
  }

  tab.press(key)
  changed
}

test "any drag goes on through turns and sizes, and is kept or taken back as a whole" {
  set_time_limit(120s)
  (hold, is_kept) = (each(Hold.all), each(true, false))
  tab = open_tab("/?round=own-patch")
  var cut = Cut { cutter: :triangle }
  before: List<Cut> = if hold == :stamping { [] } else { [cut] }
  if hold != :stamping { click_at(tab, 0, 0) }
  press_at(tab, 0, if hold == :turning { -25 } else { 0 })

  var steps: List<Step> = Step.all + [:move, :turn_right, :grow]
  var dice = random.new(2 * Int(hold) + if is_kept { 1 } else { 0 })
  dice.shuffle(edit steps)
  for step in steps + [:move] {
    cut = take_step(tab, cut, hold, step, dice.below(10000))
    expect_cuts(tab, [cut])
    expect saved_cuts(tab, round: own_patch) == before
  }

  if not is_kept { tab.press("escape") }
  tab.pointer_up()
  expect saved_cuts(tab, round: own_patch) == if is_kept { [cut] } else { before }
  if is_kept { tab.click("Undo") }
  expect_cuts(tab, before)
  expect tab.is_enabled("Undo") == (hold != :stamping) and tab.is_enabled("Redo") == is_kept
}

test "a nudge or Mirror in the middle of a drag puts the cut down" {
  cut = Cut { cutter: :triangle, x: 20, y: 10 }
  (key, cuts): (Str, List<Cut>) = each(
    ("left", [Cut { ..cut, x: 19 }]),
    ("right", [Cut { ..cut, x: 21 }]),
    ("up", [Cut { ..cut, y: 9 }]),
    ("down", [Cut { ..cut, y: 11 }]),
    ("m", [cut, Cut { ..cut, x: -20 }]),
  )
  tab = open_tab("/?round=own-patch")
  press_at(tab, 20, 10)
  tab.press(key)
  point_to(tab, 0, -20)
  expect_cuts(tab, cuts)
  expect saved_cuts(tab, round: own_patch) == cuts
}
