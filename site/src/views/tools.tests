import test_tabs { BrowserTab, css, open_tab }
import ../helpers {
  blind_dare, call_the_judge, click_at, drag, expect_openings, expect_shelf, is_lit, make_face,
  marks_shown, open_touch_screen, point_to, scrolled,
}

with test_tabs

fn readings(tab: BrowserTab) -> List<Text> { tab.texts(css(".reading")) }

test "a round can be carved without a pointer" {
  tab = open_tab("/")
  tab.press_in("Make cut 3", "enter")
  expect tab.is_focused("Cut 3: smile")
  for _ in 0..17 { tab.press("down") }
  for key in ["up", "left", "left", "right"] { tab.press(key) }
  expect marks_shown(tab) != ["100% alike"]
  tab.press("right")
  expect marks_shown(tab) == ["100% alike"] and tab.is_visible("Cuts: 3 of 4")
}

test "the sliders and the keys turn and size the selected cut" {
  tab = open_tab("/")
  tab.click("Cut 2: triangle")
  tab.type("Turn", "35")
  tab.type("Size", "8")
  expect readings(tab) == ["175°", "8"] and is_lit(tab, 40, -26)
  for key in ["e", "e", "w", "w"] { tab.press(key) }
  expect readings(tab) == ["-175°", "9"]
  for key in ["q", "s"] { tab.press(key) }
  expect readings(tab) == ["180°", "8"]
  tab.click("Cut 1: triangle")
  expect readings(tab) == ["0°", "5"]
}

test "a cutter can be turned before it's stamped" {
  tab = open_tab("/")
  tab.type("Turn", "36")
  click_at(tab, 0, 20)
  expect is_lit(tab, 30, 29) and not is_lit(tab, 30, 11)
}

test "the arrow keys in a slider don't also nudge the cut" {
  tab = open_tab("/")
  click_at(tab, 0, 16)
  tab.press_in("Day", "right")
  expect tab.value("Day") == "1" and marks_shown(tab) == ["100% alike"]
  tab.press("d")
  expect tab.value("Day") == "2"
  tab.press_in("Size", "right")
  tab.press("s")
  expect marks_shown(tab) == ["100% alike"]
}

test "Mirror copies a cut across the face, and Remove takes it away" {
  tab = open_tab("/")
  expect tab.is_disabled("Mirror") and tab.is_disabled("Remove")
  tab.click("Triangle")
  click_at(tab, 40, 25)
  tab.click("Mirror")
  expect is_lit(tab, -44, 28) and tab.is_disabled("Mirror")
  tab.click("Remove")
  expect not is_lit(tab, -44, 28) and is_lit(tab, 44, 28)
  click_at(tab, 40, 25)
  tab.press("backspace")
  expect_openings(tab, 2)
}

test "a whole drag is one step to undo, and selecting is none" {
  tab = open_tab("/")
  click_at(tab, 28, -18)
  expect tab.is_disabled("Undo")
  drag(tab, (28, -18), (28, 20))
  tab.press("ctrl+z")
  expect is_lit(tab, 32, -15) and not is_lit(tab, 32, 22) and tab.is_disabled("Undo")
  tab.click("Redo")
  expect is_lit(tab, 32, 22) and tab.is_disabled("Redo")
}

test "starting over can be undone" {
  tab = open_tab("/")
  expect tab.is_disabled("Start over")
  click_at(tab, 0, 16)
  tab.click("Start over")
  expect_openings(tab, 2)
  tab.click("Undo")
  expect marks_shown(tab) == ["100% alike"]
}

test "Escape takes back a drag, and Delete ends one" {
  key = each("escape", "delete")
  tab = open_tab("/")
  point_to(tab, 28, -18)
  tab.pointer_down()
  point_to(tab, 28, 20)
  tab.press(key)
  point_to(tab, -20, 20)
  tab.pointer_up()
  expect not is_lit(tab, 32, 22) and not is_lit(tab, -16, 22)
  expect is_lit(tab, 32, -15) == (key == "escape")
}

test "a slider's change is saved, and can be undone" {
  tab = open_tab("/")
  tab.click("Cut 2: triangle")
  tab.type(each("Turn", "Size"), "9")
  expect tab.is_enabled("Undo")
  changed = readings(tab)
  tab.reload()
  tab.click("Cut 2: triangle")
  expect readings(tab) == changed and changed != ["0°", "5"]
}

test "the list shows where each cut lies, in a sketch and in words" {
  tab = open_tab("/")
  click_at(tab, 0, 16)
  tab.click("Make cut 4")
  for (cut, words) in [
    ("Cut 1: triangle", "28 left, 18 up"),
    ("Cut 2: triangle", "28 right, 18 up"),
    ("Cut 3: smile", "16 down"),
    ("Cut 4: smile", "In the middle"),
  ] {
    expect tab.attribute(cut, "title") == words
  }

  for key in ["right", "right"] { tab.press(key) }
  expect tab.attribute("Cut 4: smile", "title") == "2 right"

  // The face is 136 grains wide. These are the middles of the boxes round the cuts.
  faces = tab.bounding_boxes(css(".cuts .face"))
  cuts = tab.bounding_boxes(css(".cuts .cut"))
  for index, (x, y) in [(-28.0, -21.0), (28.0, -21.0), (0.0, 15.0), (2.0, -1.0)] {
    (face, cut) = (faces[index], cuts[index])
    scale = 136.0 / face.width
    expect ((cut.x - face.x + (cut.width - face.width) / 2.0) * scale - x).abs() < 1.0
    expect ((cut.y - face.y + (cut.height - face.height) / 2.0) * scale - y).abs() < 1.0
  }
}

// Puts a finger on a slider, this share of the way along it, and returns where that is.
fn touch_slider(tab: BrowserTab, slider: Str, share: F64) -> (F64, F64) {
  box = tab.bounding_box(slider)
  (x, y) = (share * box.width, box.height / 2.0)
  tab.finger_down(slider, x, y)
  (x, y)
}

test "swiping up from Turn and Size to reach the judge doesn't waste a blind pumpkin" {
  tab = open_touch_screen(blind_dare, 390, 664)
  tab.set_frame_rate(1)
  make_face(tab, 16)
  for (slider, share) in [("Turn", 0.8), ("Size", 0.9)] {
    (x, y) = touch_slider(tab, slider, share)
    before = scrolled(tab)
    tab.finger_move(slider, x, y - 80.0)
    tab.finger_up()
    expect scrolled(tab) > before + 20.0
    expect readings(tab) == ["0°", "5"] and tab.value("Turn") == "0" and tab.value("Size") == "5"
  }

  expect call_the_judge(tab) == "Blue ribbon"
  tab.press("escape")
  expect_shelf(tab, ["100%"], 4)
}

test "a finger's drag along Turn is kept if it lifts, and taken back if it's interrupted" {
  (is_lifted, turn, mark) = each((false, "0°", "34% alike"), (true, "65°", "27% alike"))
  tab = open_touch_screen("/", 390, 664)
  tab.tap("Make cut 3")
  expect marks_shown(tab) == ["34% alike"]
  (x, y) = touch_slider(tab, "Turn", 0.5)
  tab.finger_move("Turn", x + 0.171 * tab.bounding_box("Turn").width, y)
  expect readings(tab)[0] == "65°" and marks_shown(tab) == ["27% alike"]
  if is_lifted { tab.finger_up() } else { tab.cancel_touch() }
  expect readings(tab)[0] == turn and marks_shown(tab) == [mark]
  tab.reload()
  expect marks_shown(tab) == [mark]
}
