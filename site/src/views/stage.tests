import test_tabs { BrowserTab, css, open_tab, wait }
import ../rules/contest { rounds }
import ../rules/geometry { Point }
import ../testing/carvings { ring }
import ../testing/pixels { color_at, is_lit, is_orange }
import ../testing/playing { carve, expect_openings }
import ../testing/pointer { click_at, drag, point_to, press_at, slide_to, touch_at }
import ../testing/tabs { open_quick_tab, open_tab_for_tumbling, open_touch_screen }

with test_tabs

fn open_touch_tab() -> BrowserTab { open_touch_screen("/", 1280, 800) }

test "a click on bare shell stamps the chosen cutter there" {
  tab = open_tab("/")
  expect tab.is_visible("Click the pumpkin to stamp the smile.")
  tab.click("Triangle")
  click_at(tab, -40, 20)
  expect is_lit(tab, -42, 14) and is_lit(tab, -49, 26) and not is_lit(tab, -49, 12)
  expect_openings(tab, 3)
}

test "a cut is carried by the point that was grabbed, and leaves no hole behind" {
  tab = open_tab("/")
  drag(tab, (36, -11), (8, 30))
  expect not is_lit(tab, 28, -15) and is_lit(tab, 3, 23) and not is_lit(tab, 8, 36)
  expect_openings(tab, 2)
}

test "the knob turns a cut" {
  tab = open_tab("/")
  click_at(tab, 28, -18)
  drag(tab, (28, -43), (28, 30))
  expect is_lit(tab, 37, -24) and not is_lit(tab, 37, -12)
}

test "nothing is cut off the pumpkin, past the limit, or on a later day" {
  tab = open_tab("/")
  click_at(tab, -100, 0)
  tab.type("Day", "4")
  click_at(tab, 0, 20)
  expect tab.value("Day") == "0"
  expect_openings(tab, 2)

  tab.click("Triangle")
  for x in [-40, 0, 40] { click_at(tab, x, 25) }
  expect_openings(tab, 4)
  expect tab.is_visible("You have no cuts left. Move one, or remove it.")
}

test "a touch that's interrupted is taken back" {
  tab = open_touch_tab()
  touch_at(tab, 28, -18)
  slide_to(tab, 28, 20)
  expect is_lit(tab, 32, 22)
  tab.cancel_touch()
  expect is_lit(tab, 32, -15) and not is_lit(tab, 32, 22)

  touch_at(tab, 0, 20)
  expect_openings(tab, 3)
  tab.cancel_touch()
  expect_openings(tab, 2)
}

test "a drag ends where it is when the window loses the focus" {
  tab = open_tab("/")
  press_at(tab, 28, -18)
  point_to(tab, 28, 20)

  // The button is let go in another window, so the page never hears of it.
  tab.hide()
  tab.show()
  point_to(tab, -20, 20)
  expect is_lit(tab, 32, 22) and not is_lit(tab, -16, 22) and tab.is_enabled("Undo")

  // It does so every time, and the cut is saved.
  tab.pointer_up()
  press_at(tab, 28, 20)
  point_to(tab, -20, 20)
  tab.hide()
  tab.show()
  point_to(tab, 28, 20)
  tab.reload()
  expect is_lit(tab, -16, 22) and not is_lit(tab, 32, 22)
}

test "a second finger neither cuts nor steals the drag" {
  tab = open_touch_tab()
  touch_at(tab, 28, -18)
  touch_at(tab, -30, 20, finger: 2)
  slide_to(tab, -30, 30, finger: 2)
  tab.finger_up(finger: 2)
  slide_to(tab, 28, 20)
  tab.finger_up()
  expect is_lit(tab, 32, 22) and not is_lit(tab, -26, 30)
  expect_openings(tab, 2)
}

test "a piece that's cut off falls out, and comes back if the cut is undone" {
  tab = open_tab_for_tumbling("/?round=the-howl")
  carve(tab, ring[..3])
  expect not is_lit(tab, -3, 3)

  // The piece is seen tumbling past the chin, and then it's gone.
  carve(tab, ring[3..])
  wait(500ms)
  expect is_lit(tab, -3, 3) and is_orange(tab, 7, 75)
  wait(1s)
  expect is_lit(tab, -3, 3) and not is_orange(tab, 7, 75)
  tab.click("Undo")
  expect not is_lit(tab, -3, 3)
}

test "the shell between two smiles falls out when their tips cross, and not before" {
  set_time_limit(120s)
  tab = open_quick_tab("/?round=own-patch")
  carve(tab, [
    Cut { cutter: :smile, y: 10, size: 3 },
    Cut { cutter: :smile, y: -15, turn: 36, size: 3 },
  ])
  expect_openings(tab, 2)
  expect is_orange(tab, 10, -1)
  drag(tab, (0, -15), (0, -12))
  wait(2s)
  expect_openings(tab, 1)
  expect is_lit(tab, 10, -1)
}

test "a hint outlines one missing cut, until it's made" {
  tab = open_tab("/?round=the-charmer")
  carve(tab, [Cut { cutter: :circle, x: -26, y: -16, turn: 9, size: 6 }])
  expect is_orange(tab, 28, -20)
  tab.type("Day", "5")
  tab.click("Hint")
  wait(1s)
  expect tab.texts(css(".advice")) == ["Fill the green outline with the moon, size 5, turned 170°."]
  expect not is_orange(tab, 28, -20) and tab.is_disabled("Hint")

  carve(tab, [Cut { cutter: :moon, x: 28, y: -20, turn: 34 }])
  expect tab.texts(css(".advice")) == ["Drag the cut to move it, or its knob to turn it."]
  expect tab.is_enabled("Hint")
}

test "the portrait is chalked on the pumpkin on its own day alone" {
  tab = open_tab("/?round=fair-weather-friend")

  // The grin's upper lip is here. Chalk has blue in it, and skin has hardly any.
  expect color_at(tab, 0, 28).b > 50
  tab.press("d")
  wait(500ms)
  expect color_at(tab, 0, 28).b < 25
}

// The whole-numbered places that lie on an outline, to within the chalk's width.
fn places_on(outline: [Point]) -> List<(Int, Int)> {
  outline
    .filter(point => point.minus(Point { x: point.x.round(), y: point.y.round() }).length() < 0.2)
    .map(point => (point.x.round().to_int_clamped(), point.y.round().to_int_clamped()))
}

test "nor is it chalked before its day, to be traced" {
  set_time_limit(120s)

  // The player's own patch has no portrait, so its pumpkin never has chalk on it.
  (tab, bare) = (open_quick_tab("/?round=forty-winks"), open_quick_tab("/?round=own-patch"))
  eyes_and_mouth = rounds[1].portraits()[0].face
  expect eyes_and_mouth.size == 3
  for day in [0, 9, 10] {
    for either in [tab, bare] { either.type("Day", "{day}") }
    wait(2s)
    for outline in eyes_and_mouth {
      for (x, y) in places_on(outline)[..3] {
        (shown, skin) = (color_at(tab, x, y), color_at(bare, x, y))
        expect if day == 10 { shown.b > skin.b + 20 } else { shown == skin }
      }
    }
  }
}

test "the cutter follows the pointer without cutting, and the right button doesn't cut either" {
  tab = open_tab("/")
  point_to(tab, 0, 25)
  expect not is_orange(tab, 5, 25) and not is_lit(tab, 5, 25)
  tab.right_click(css("#stage"))
  expect_openings(tab, 2)
  tab.hover("Hint")
  expect is_orange(tab, 5, 25)
}

// The dashed edge of the face runs down the cheek here. It's white, and skin has hardly any blue.
fn shows_face_edge(tab: BrowserTab) -> Bool {
  List.filled_by(9, y => color_at(tab, 68, y)).any(color => color.b > 50)
}

test "a cut that's made by the keys shows where the face ends" {
  tab = open_tab("/")
  expect not shows_face_edge(tab)
  tab.press_in("Make cut 3", "enter")
  expect shows_face_edge(tab)
}

test "the face's edge shows while a cut is being placed, by any means, and not afterward" {
  tab = open_touch_tab()
  for means in ["keys", "finger", "mouse", "hover"] {
    match means {
      "keys" => tab.press_in("Cut 1: triangle", "enter")
      "finger" => {
        touch_at(tab, 28, -18)
        tab.finger_up()
      }
      "mouse" => click_at(tab, 28, -18)
      else => point_to(tab, 0, 25)
    }

    expect shows_face_edge(tab)
    tab.press("escape")
    tab.hover("Hint")
    expect not shows_face_edge(tab)
  }
}
