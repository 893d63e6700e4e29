// Only a fresh pumpkin is cut, so a change to the cuts goes back to the first night.
import test_tabs { BrowserTab, css, wait }
import ../rules/cutters { Cut }
import ../testing/pixels { age_shown }
import ../testing/playing { let_it_sag, marks_shown, saved_cuts }
import ../testing/pointer { click_at, point_to, press_at }
import ../testing/tabs { open_quick_tab }
import ./commands { Command }

with test_tabs

test "a nudge or an Undo goes back to the first night, and turning the next cut doesn't" {
  tab = open_quick_tab("/")
  first_night = age_shown(tab)
  click_at(tab, 0, 20)
  expect marks_shown(tab) == ["55% alike"]

  let_it_sag(tab)
  last_night = age_shown(tab)
  tab.press("up")
  expect age_shown(tab) == first_night and marks_shown(tab) == ["64% alike"]
  expect saved_cuts(tab).last() == Cut { cutter: :smile, y: 19 }

  let_it_sag(tab)
  tab.press("ctrl+z")
  expect age_shown(tab) == first_night and marks_shown(tab) == ["55% alike"]

  let_it_sag(tab)
  for key in ["escape", "e"] { tab.press(key) }
  expect tab.texts(css("#turn")) == ["5°"] and marks_shown(tab) == ["55% alike"]
  expect age_shown(tab) == last_night and tab.value("Day") == "10"
}

test "the list of cuts goes back to the first night, to make a cut or to select one" {
  tab = open_quick_tab("/")
  first_night = age_shown(tab)
  let_it_sag(tab)
  tab.click("Make cut 3")
  expect age_shown(tab) == first_night and marks_shown(tab) == ["34% alike"]
  expect saved_cuts(tab).last() == Cut { cutter: :smile, x: 0, y: 0 }

  let_it_sag(tab)
  tab.click("Cut 1: triangle")
  wait(2s)
  expect age_shown(tab) == first_night
}

// Leaves a cut selected, with one to spare, a step to undo and one to redo.
fn give_every_tool_work(tab: BrowserTab) {
  click_at(tab, 10, 20)
  for key in ["down", "ctrl+z"] { tab.press(key) }
}

// A new command is tried here unless it's added to this list.
const changes: List<Command> =
  Command.all.filter(command => not (command is :let_go | :day_before | :day_after))

test "every key that changes the cuts shows a fresh pumpkin at once" {
  set_time_limit(120s)
  tab = open_quick_tab("/")
  first_night = age_shown(tab)
  give_every_tool_work(tab)
  let_it_sag(tab)
  before = saved_cuts(tab)
  tab.press(each(changes.map(it => it.keys.replace("mod", "ctrl")).filter(it => not it.is_empty())))
  expect saved_cuts(tab) != before and age_shown(tab) == first_night
}

test "every button and slider that changes the cuts shows a fresh pumpkin, and stops the days" {
  set_time_limit(120s)
  tab = open_quick_tab("/")
  first_night = age_shown(tab)
  give_every_tool_work(tab)
  tab.click("Play the ten days")
  wait(2s)
  expect age_shown(tab).1 != first_night.1
  before = marks_shown(tab)
  buttons = changes.map(it => it.label).filter(label => tab.is_visible(label))
  expect buttons.size == 9
  control = each(buttons + ["Make cut 4", "Turn", "Size"])
  if control is "Turn" | "Size" {
    // The slider is pressed near its left end, and isn't let go.
    tab.point_at(control, 10.0, tab.bounding_box(control).height / 2.0)
    tab.pointer_down()
  } else {
    tab.click(control)
  }

  expect marks_shown(tab) != before and age_shown(tab) == first_night
  wait(1s)
  expect age_shown(tab) == first_night and tab.is_visible("Play the ten days")
}

test "a drag goes back to the first night, even if the day is changed under it" {
  tab = open_quick_tab("/")
  first_night = age_shown(tab)

  // The picture is still gliding back to the first night when the smile is stamped.
  let_it_sag(tab)
  tab.click("Smile")
  press_at(tab, 0, 30)
  expect tab.is_visible("Cuts: 3 of 4") and age_shown(tab) == first_night

  // A second finger can move the slider during a drag.
  for is_taken_back in [false, true] {
    tab.type("Day", "10")
    wait(2s)
    expect age_shown(tab).1 != first_night.1
    if is_taken_back { tab.press("escape") } else { point_to(tab, 0, 16) }
    expect marks_shown(tab) == [if is_taken_back { "19% alike" } else { "100% alike" }]
    expect age_shown(tab) == first_night
  }
}

test "whatever changes no cut leaves the day alone" {
  tab = open_quick_tab("/")

  // This cut can go no lower, grow no larger, and is its own mirror image.
  tab.type("Size", "9")
  click_at(tab, 0, 45)
  let_it_sag(tab)
  before = (saved_cuts(tab), age_shown(tab))
  for key in ["down", "w", "m", "ctrl+shift+z", "escape", "q", "s", "up", "delete"] {
    tab.press(key)
    expect (saved_cuts(tab), age_shown(tab)) == before
  }

  for slider in ["Turn", "Size"] { tab.type(slider, "3") }
  expect (saved_cuts(tab), age_shown(tab)) == before
}
