// The tools, by mouse and keys. Touches on the sliders are in state/sliding.tests.
import test_tabs { css, open_tab }
import ../testing/pixels { is_lit }
import ../testing/playing { expect_openings, marks_shown, readings }
import ../testing/pointer { click_at }

with test_tabs

test "a round can be carved without a pointer" {
  tab = open_tab("/")
  tab.press_in("Make cut 3", "enter")
  expect tab.is_focused("Cut 3: smile")
  for _ in 0..17 { tab.press("down") }
  for key in ["up", "left", "left", "right"] { tab.press(key) }
  expect marks_shown(tab) != ["100% alike"]
  tab.press("right")
  expect marks_shown(tab) == ["100% alike"] and tab.is_visible("Cuts: 3 of 4")
}

test "the sliders and the keys turn and size the selected cut" {
  tab = open_tab("/")
  tab.click("Cut 2: triangle")
  tab.type("Turn", "35")
  tab.type("Size", "8")
  expect readings(tab) == ["175°", "8"] and is_lit(tab, 40, -26)
  expect tab.attribute("Turn", "aria-valuetext") == "175 degrees"
  expect tab.attribute("Size", "aria-valuetext") is none
  for key in ["e", "e", "w", "w"] { tab.press(key) }
  expect readings(tab) == ["-175°", "9"]
  for key in ["q", "s"] { tab.press(key) }
  expect readings(tab) == ["180°", "8"]
  tab.click("Cut 1: triangle")
  expect readings(tab) == ["0°", "5"]
}

test "a cutter can be turned before it's stamped" {
  tab = open_tab("/")
  tab.type("Turn", "36")
  click_at(tab, 0, 20)
  expect is_lit(tab, 30, 29) and not is_lit(tab, 30, 11)
}

test "the arrow keys in a slider don't also nudge the cut" {
  tab = open_tab("/")
  click_at(tab, 0, 16)
  tab.press_in("Day", "right")
  expect tab.value("Day") == "1" and marks_shown(tab) == ["100% alike"]
  tab.press("d")
  expect tab.value("Day") == "2"
  tab.press_in("Size", "right")
  tab.press("s")
  expect marks_shown(tab) == ["100% alike"]
}

test "Mirror copies a cut across the face, and Remove takes it away" {
  tab = open_tab("/")
  expect tab.is_disabled("Mirror") and tab.is_disabled("Remove")
  tab.click("Triangle")
  click_at(tab, 40, 25)
  tab.click("Mirror")
  expect is_lit(tab, -44, 28) and tab.is_disabled("Mirror")
  tab.click("Remove")
  expect not is_lit(tab, -44, 28) and is_lit(tab, 44, 28)
  click_at(tab, 40, 25)
  tab.press("backspace")
  expect_openings(tab, 2)
}

test "starting over can be undone" {
  tab = open_tab("/")
  expect tab.is_disabled("Start over")
  click_at(tab, 0, 16)
  tab.click("Start over")
  expect_openings(tab, 2)
  tab.click("Undo")
  expect marks_shown(tab) == ["100% alike"]
}

test "a slider's change is saved, and can be undone" {
  tab = open_tab("/")
  tab.click("Cut 2: triangle")
  tab.type(each("Turn", "Size"), "9")
  expect tab.is_enabled("Undo")
  changed = readings(tab)
  tab.reload()
  tab.click("Cut 2: triangle")
  expect readings(tab) == changed and changed != ["0°", "5"]
}

test "the list shows where each cut lies, in a sketch and in words" {
  tab = open_tab("/")
  click_at(tab, 0, 16)
  tab.click("Make cut 4")
  for (cut, words) in [
    ("Cut 1: triangle", "28 left, 18 up"),
    ("Cut 2: triangle", "28 right, 18 up"),
    ("Cut 3: smile", "16 down"),
    ("Cut 4: smile", "In the middle"),
  ] {
    expect tab.attribute(cut, "title") == words
  }

  for key in ["right", "right"] { tab.press(key) }
  expect tab.attribute("Cut 4: smile", "title") == "2 right"

  // The face is 136 grains wide. These are the middles of the boxes round the cuts.
  faces = tab.bounding_boxes(css(".cuts .face"))
  cuts = tab.bounding_boxes(css(".cuts .cut"))
  for index, (x, y) in [(-28.0, -21.0), (28.0, -21.0), (0.0, 15.0), (2.0, -1.0)] {
    (face, cut) = (faces[index], cuts[index])
    scale = 136.0 / face.width
    expect ((cut.x - face.x + (cut.width - face.width) / 2.0) * scale - x).abs() < 1.0
    expect ((cut.y - face.y + (cut.height - face.height) / 2.0) * scale - y).abs() < 1.0
  }
}
