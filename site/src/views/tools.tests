import random
import test_tabs { BrowserTab, css, open_tab }
import ../rules/contest { rounds }
import ../testing/blind_play { expect_shelf }
import ../testing/carvings { blind_dare }
import ../testing/pixels { is_lit }
import ../testing/playing {
  call_the_judge, expect_openings, make_face, marks_shown, saved_progress,
}
import ../testing/pointer { click_at, drag, point_to, press_at }
import ../testing/tabs { open_touch_screen, scrolled, skip_frames }

with test_tabs

fn readings(tab: BrowserTab) -> List<Text> { tab.texts(css(".reading")) }

test "a round can be carved without a pointer" {
  tab = open_tab("/")
  tab.press_in("Make cut 3", "enter")
  expect tab.is_focused("Cut 3: smile")
  for _ in 0..17 { tab.press("down") }
  for key in ["up", "left", "left", "right"] { tab.press(key) }
  expect marks_shown(tab) != ["100% alike"]
  tab.press("right")
  expect marks_shown(tab) == ["100% alike"] and tab.is_visible("Cuts: 3 of 4")
}

test "the sliders and the keys turn and size the selected cut" {
  tab = open_tab("/")
  tab.click("Cut 2: triangle")
  tab.type("Turn", "35")
  tab.type("Size", "8")
  expect readings(tab) == ["175°", "8"] and is_lit(tab, 40, -26)
  for key in ["e", "e", "w", "w"] { tab.press(key) }
  expect readings(tab) == ["-175°", "9"]
  for key in ["q", "s"] { tab.press(key) }
  expect readings(tab) == ["180°", "8"]
  tab.click("Cut 1: triangle")
  expect readings(tab) == ["0°", "5"]
}

test "a cutter can be turned before it's stamped" {
  tab = open_tab("/")
  tab.type("Turn", "36")
  click_at(tab, 0, 20)
  expect is_lit(tab, 30, 29) and not is_lit(tab, 30, 11)
}

test "the arrow keys in a slider don't also nudge the cut" {
  tab = open_tab("/")
  click_at(tab, 0, 16)
  tab.press_in("Day", "right")
  expect tab.value("Day") == "1" and marks_shown(tab) == ["100% alike"]
  tab.press("d")
  expect tab.value("Day") == "2"
  tab.press_in("Size", "right")
  tab.press("s")
  expect marks_shown(tab) == ["100% alike"]
}

test "Mirror copies a cut across the face, and Remove takes it away" {
  tab = open_tab("/")
  expect tab.is_disabled("Mirror") and tab.is_disabled("Remove")
  tab.click("Triangle")
  click_at(tab, 40, 25)
  tab.click("Mirror")
  expect is_lit(tab, -44, 28) and tab.is_disabled("Mirror")
  tab.click("Remove")
  expect not is_lit(tab, -44, 28) and is_lit(tab, 44, 28)
  click_at(tab, 40, 25)
  tab.press("backspace")
  expect_openings(tab, 2)
}

test "a whole drag is one step to undo, and selecting is none" {
  tab = open_tab("/")
  click_at(tab, 28, -18)
  expect tab.is_disabled("Undo")
  drag(tab, (28, -18), (28, 20))
  tab.press("ctrl+z")
  expect is_lit(tab, 32, -15) and not is_lit(tab, 32, 22) and tab.is_disabled("Undo")
  tab.click("Redo")
  expect is_lit(tab, 32, 22) and tab.is_disabled("Redo")
}

test "starting over can be undone" {
  tab = open_tab("/")
  expect tab.is_disabled("Start over")
  click_at(tab, 0, 16)
  tab.click("Start over")
  expect_openings(tab, 2)
  tab.click("Undo")
  expect marks_shown(tab) == ["100% alike"]
}

test "Escape takes back a drag, and Delete ends one" {
  key = each("escape", "delete")
  tab = open_tab("/")
  press_at(tab, 28, -18)
  point_to(tab, 28, 20)
  tab.press(key)
  point_to(tab, -20, 20)
  tab.pointer_up()
  expect not is_lit(tab, 32, 22) and not is_lit(tab, -16, 22)
  expect is_lit(tab, 32, -15) == (key == "escape")
}

test "a slider's change is saved, and can be undone" {
  tab = open_tab("/")
  tab.click("Cut 2: triangle")
  tab.type(each("Turn", "Size"), "9")
  expect tab.is_enabled("Undo")
  changed = readings(tab)
  tab.reload()
  tab.click("Cut 2: triangle")
  expect readings(tab) == changed and changed != ["0°", "5"]
}

test "the list shows where each cut lies, in a sketch and in words" {
  tab = open_tab("/")
  click_at(tab, 0, 16)
  tab.click("Make cut 4")
  for (cut, words) in [
    ("Cut 1: triangle", "28 left, 18 up"),
    ("Cut 2: triangle", "28 right, 18 up"),
    ("Cut 3: smile", "16 down"),
    ("Cut 4: smile", "In the middle"),
  ] {
    expect tab.attribute(cut, "title") == words
  }

  for key in ["right", "right"] { tab.press(key) }
  expect tab.attribute("Cut 4: smile", "title") == "2 right"

  // The face is 136 grains wide. These are the middles of the boxes round the cuts.
  faces = tab.bounding_boxes(css(".cuts .face"))
  cuts = tab.bounding_boxes(css(".cuts .cut"))
  for index, (x, y) in [(-28.0, -21.0), (28.0, -21.0), (0.0, 15.0), (2.0, -1.0)] {
    (face, cut) = (faces[index], cuts[index])
    scale = 136.0 / face.width
    expect ((cut.x - face.x + (cut.width - face.width) / 2.0) * scale - x).abs() < 1.0
    expect ((cut.y - face.y + (cut.height - face.height) / 2.0) * scale - y).abs() < 1.0
  }
}

// Puts a finger on a control, this share of the way along it, and returns where that is.
fn touch_control(tab: BrowserTab, control: Str, share: F64) -> (F64, F64) {
  box = tab.bounding_box(control)
  (x, y) = (share * box.width, box.height / 2.0)
  tab.finger_down(control, x, y)
  (x, y)
}

test "swiping up from Turn and Size to reach the judge doesn't waste a blind pumpkin" {
  set_time_limit(120s)
  tab = open_touch_screen(blind_dare, 390, 664)
  skip_frames(tab)
  make_face(tab, 16)
  for (slider, share) in [("Turn", 0.8), ("Size", 0.9)] {
    (x, y) = touch_control(tab, slider, share)
    before = scrolled(tab)
    tab.finger_move(slider, x, y - 80.0)
    tab.finger_up()
    expect scrolled(tab) > before + 20.0
    expect readings(tab) == ["0°", "5"] and tab.value("Turn") == "0" and tab.value("Size") == "5"
  }

  expect call_the_judge(tab) == "Blue ribbon"
  tab.press("escape")
  expect_shelf(tab, ["100%"], 4)
}

test "a finger's drag along Turn is kept if it lifts, and taken back if it's interrupted" {
  (is_lifted, turn, mark) = each((false, "0°", "34% alike"), (true, "65°", "27% alike"))
  tab = open_touch_screen("/", 390, 664)
  tab.tap("Make cut 3")
  expect marks_shown(tab) == ["34% alike"]
  (x, y) = touch_control(tab, "Turn", 0.5)
  tab.finger_move("Turn", x + 0.171 * tab.bounding_box("Turn").width, y)
  expect readings(tab)[0] == "65°" and marks_shown(tab) == ["27% alike"]
  if is_lifted { tab.finger_up() } else { tab.cancel_touch() }
  expect readings(tab)[0] == turn and marks_shown(tab) == [mark]
  tab.reload()
  expect marks_shown(tab) == [mark]
}

// There's a cut selected, a step to undo and one to redo, and the pumpkin has sagged.
fn open_busy_phone() -> BrowserTab {
  tab = open_touch_screen("/", 390, 664)
  skip_frames(tab)
  for control in ["Make cut 3", "Nudge right", "Undo"] { tab.tap(control) }
  tab.type("Day", "10")
  tab
}

// All that the page shows, with what's saved.
fn state_of(tab: BrowserTab) -> (Text, Text?) { (tab.screen(), tab.stored(:local, "progress")) }

test "a swipe that scrolls changes nothing, whichever tool it starts on, even before it lifts" {
  set_time_limit(120s)
  tab = open_busy_phone()
  before = state_of(tab)
  controls: List<Str> = each(
    ["Turn", "Size", "Turn", "Size", "Turn", "Size"],
    ["Triangle", "Nudge left", "Remove", "Cut 1: triangle", "Make cut 4", "Undo", "Start over"],
  )
  var dice = random.new(1)
  for control in controls {
    (x, y) = touch_control(tab, control, 0.05 + 0.9 * dice.float())

    // A slider's thumb may go to the finger as it lands, but the cut has to wait.
    expect readings(tab) == ["0°", "5"] and tab.value("Day") == "10"

    // Once it's scrolling, the finger may wander along the control too.
    start = scrolled(tab)
    inward = if tab.bounding_box(control).x + x < 195.0 { 1.0 } else { -1.0 }
    tab.finger_move(control, x + 45.0 * inward * dice.float(), y + 50.0)
    expect scrolled(tab) < start and state_of(tab) == before
    tab.finger_move(control, x + 100.0 * inward, y - 50.0)
    if dice.below(2) == 0 { tab.finger_up() } else { tab.cancel_touch() }
    expect state_of(tab) == before
  }
}

type Ending = lifted | canceled | hidden

test "a touch sets a slider just if it ends by lifting, and is then one step to undo" {
  set_time_limit(120s)
  (slider, reading): (Str, List<Text>) = each(("Turn", ["180°", "5"]), ("Size", ["0°", "9"]))
  tab = open_touch_screen("/", 390, 664)
  first_cuts = rounds[0].first_cuts()
  tab.tap("Cut 2: triangle")
  for ending in [Ending.canceled, :hidden, :lifted] {
    for from in [0.99, 0.5, 0.1] {
      (_, y) = touch_control(tab, slider, from)
      if from < 0.99 {
        tab.finger_move(slider, 0.99 * tab.bounding_box(slider).width, y + 5.0)
        expect readings(tab) == reading
      }

      if ending == :hidden {
        tab.hide()
        tab.show()
      }

      if ending == :canceled { tab.cancel_touch() } else { tab.finger_up() }
      if ending == :lifted {
        expect readings(tab) == reading and saved_progress(tab).cuts_for(rounds[0]) != first_cuts
        tab.tap("Undo")
      }

      expect readings(tab) == ["0°", "5"] and tab.is_disabled("Undo")
      expect tab.value("Turn") == "0" and tab.value("Size") == "5"
      expect saved_progress(tab).cuts_for(rounds[0]) == first_cuts
    }
  }
}

test "the keys and the mouse still set a slider after a touch on it has come to nothing" {
  tab = open_touch_screen("/", 390, 664)
  tab.tap("Cut 2: triangle")
  (x, y) = touch_control(tab, "Size", 0.1)
  tab.finger_move("Size", x, y + 50.0)
  if each(true, false) { tab.finger_up() } else { tab.cancel_touch() }
  tab.press_in("Size", "right")
  expect readings(tab) == ["0°", "6"] and tab.is_enabled("Undo")
  tab.point_at("Size", 2.0, y)
  tab.pointer_down()
  expect readings(tab) == ["0°", "1"]
}
