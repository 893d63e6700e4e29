// What a finger does on Turn and Size, where it may only have come to scroll the page.
import random
import test_tabs { BrowserTab }
import ../rules/contest { rounds }
import ../testing/blind_play { expect_shelf }
import ../testing/carvings { blind_dare }
import ../testing/playing { call_the_judge, make_face, marks_shown, readings, saved_cuts }
import ../testing/pointer { slide_to, touch_at }
import ../testing/tabs { open_touch_screen, scrolled, skip_frames }

with test_tabs

// Puts a finger on a control, this share of the way along it, and returns where that is.
fn touch_control(tab: BrowserTab, control: Str, share: F64) -> (F64, F64) {
  box = tab.bounding_box(control)
  (x, y) = (share * box.width, box.height / 2.0)
  tab.finger_down(control, x, y)
  (x, y)
}

test "swiping up from Turn and Size to reach the judge doesn't waste a blind pumpkin" {
  set_time_limit(120s)
  tab = open_touch_screen(blind_dare, width: 390, height: 664)
  skip_frames(tab)
  make_face(tab, 16)
  for (slider, share) in [("Turn", 0.8), ("Size", 0.9)] {
    (x, y) = touch_control(tab, slider, share)
    before = scrolled(tab)
    tab.finger_move(slider, x, y - 80.0)
    tab.finger_up()
    expect scrolled(tab) > before + 20.0
    expect readings(tab) == ["0°", "5"] and tab.value("Turn") == "0" and tab.value("Size") == "5"
  }

  expect call_the_judge(tab) == "Blue ribbon"
  tab.press("escape")
  expect_shelf(tab, ["100%"], 4)
}

test "a finger's drag along Turn is kept if it lifts, and taken back if it's interrupted" {
  (is_lifted, turn, mark) = each((false, "0°", "34% alike"), (true, "65°", "27% alike"))
  tab = open_touch_screen("/", width: 390, height: 664)
  tab.tap("Make cut 3")
  expect marks_shown(tab) == ["34% alike"]
  (x, y) = touch_control(tab, "Turn", 0.5)
  tab.finger_move("Turn", x + 0.171 * tab.bounding_box("Turn").width, y)
  expect readings(tab)[0] == "65°" and marks_shown(tab) == ["27% alike"]
  if is_lifted { tab.finger_up() } else { tab.cancel_touch() }
  expect readings(tab)[0] == turn and marks_shown(tab) == [mark]
  tab.reload()
  expect marks_shown(tab) == [mark]
}

// There's a cut selected, a step to undo and one to redo, and the pumpkin has sagged.
fn open_busy_phone() -> BrowserTab {
  tab = open_touch_screen("/", width: 390, height: 664)
  skip_frames(tab)
  for control in ["Make cut 3", "Nudge right", "Undo"] { tab.tap(control) }
  tab.type("Day", "10")
  tab
}

// All that the page shows, with what's saved.
fn state_of(tab: BrowserTab) -> (Text, Text?) { (tab.screen(), tab.stored(:local, "progress")) }

test "a swipe that scrolls changes nothing, whichever tool it starts on, even before it lifts" {
  set_time_limit(120s)
  tab = open_busy_phone()
  before = state_of(tab)
  controls: List<Str> = each(
    ["Turn", "Size", "Turn", "Size", "Turn", "Size"],
    ["Triangle", "Nudge left", "Remove", "Cut 1: triangle", "Make cut 4", "Undo", "Start over"],
  )
  var dice = random.new(1)
  for control in controls {
    (x, y) = touch_control(tab, control, 0.05 + 0.9 * dice.float())

    // A slider's thumb may go to the finger as it lands, but the cut has to wait.
    expect readings(tab) == ["0°", "5"] and tab.value("Day") == "10"

    // Once it's scrolling, the finger may wander along the control too.
    start = scrolled(tab)
    inward = if tab.bounding_box(control).x + x < 195.0 { 1.0 } else { -1.0 }
    tab.finger_move(control, x + 45.0 * inward * dice.float(), y + 50.0)
    expect scrolled(tab) < start and state_of(tab) == before
    tab.finger_move(control, x + 100.0 * inward, y - 50.0)
    if dice.below(2) == 0 { tab.finger_up() } else { tab.cancel_touch() }
    expect state_of(tab) == before
  }
}

type Ending = lifted | canceled | hidden

test "a touch sets a slider just if it ends by lifting, and is then one step to undo" {
  set_time_limit(120s)
  (slider, reading): (Str, List<Text>) = each(("Turn", ["180°", "5"]), ("Size", ["0°", "9"]))
  tab = open_touch_screen("/", width: 390, height: 664)
  first_cuts = rounds[0].first_cuts()
  tab.tap("Cut 2: triangle")
  for ending in [Ending.canceled, :hidden, :lifted] {
    for from in [0.99, 0.5, 0.1] {
      (_, y) = touch_control(tab, slider, from)
      if from < 0.99 {
        tab.finger_move(slider, 0.99 * tab.bounding_box(slider).width, y + 5.0)
        expect readings(tab) == reading
      }

      if ending == :hidden {
        tab.hide()
        tab.show()
      }

      if ending == :canceled { tab.cancel_touch() } else { tab.finger_up() }
      if ending == :lifted {
        expect readings(tab) == reading and saved_cuts(tab) != first_cuts
        tab.tap("Undo")
      }

      expect readings(tab) == ["0°", "5"] and tab.is_disabled("Undo")
      expect tab.value("Turn") == "0" and tab.value("Size") == "5"
      expect saved_cuts(tab) == first_cuts
    }
  }
}

test "the keys and the mouse still set a slider after a touch on it has come to nothing" {
  tab = open_touch_screen("/", width: 390, height: 664)
  tab.tap("Cut 2: triangle")
  (x, y) = touch_control(tab, "Size", 0.1)
  tab.finger_move("Size", x, y + 50.0)
  if each(true, false) { tab.finger_up() } else { tab.cancel_touch() }
  tab.press_in("Size", "right")
  expect readings(tab) == ["0°", "6"] and tab.is_enabled("Undo")
  tab.point_at("Size", 2.0, y)
  tab.pointer_down()
  expect readings(tab) == ["0°", "1"]
}

test "with one finger on a cut and another on a slider, both changes are kept or taken back" {
  set_time_limit(120s)
  ending = each(Ending.all)
  tab = open_touch_screen("/")
  touch_at(tab, 28, -18)
  slide_to(tab, 28, 20)
  box = tab.bounding_box("Size")
  tab.finger_down("Size", box.width / 2.0, box.height / 2.0, finger: 2)
  tab.finger_move("Size", 0.99 * box.width, box.height / 2.0, finger: 2)

  // The finger on the slider hasn't taken the cut from the first.
  slide_to(tab, 20, 25)
  expect tab.attribute("Cut 2: triangle", "title") == "20 right, 25 down"
  expect readings(tab) == ["0°", "9"] and tab.is_disabled("Undo")
  match ending {
    :lifted => {
      tab.finger_up(finger: 2)
      slide_to(tab, 0, 0)
      tab.finger_up()
    }
    :canceled => tab.cancel_touch()
    :hidden => {
      tab.hide()
      tab.show()
    }
  }

  if ending == :lifted {
    expect saved_cuts(tab)[1] == Cut { cutter: :triangle, x: 20, y: 25, size: 9 }
    tab.click("Undo")
  }

  expect saved_cuts(tab) == rounds[0].first_cuts() and tab.is_disabled("Undo")
  expect tab.attribute("Cut 2: triangle", "title") == "28 right, 18 up"
  expect readings(tab) == ["0°", "5"]
}
