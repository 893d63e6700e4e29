// The carving aids that are drawn over the pumpkin.
import test_tabs { BrowserTab, css, open_tab, wait }
import ../rules/contest { rounds }
import ../rules/geometry { Point }
import ../testing/pixels { color_at, is_lit, is_orange }
import ../testing/playing { expect_openings }
import ../testing/pointer { click_at, point_to, touch_at }
import ../testing/tabs { open_quick_tab, open_touch_screen }

with test_tabs

test "the portrait is chalked on the pumpkin on its own day alone" {
  tab = open_tab("/?round=fair-weather-friend")

  // The grin's upper lip is here. Chalk has blue in it, and skin has hardly any.
  expect color_at(tab, 0, 28).b > 50
  tab.press("d")
  wait(500ms)
  expect color_at(tab, 0, 28).b < 25
}

// The whole-numbered places that lie on an outline, to within the chalk's width.
fn places_on(outline: [Point]) -> List<(Int, Int)> {
  outline
    .filter(point => point.minus(Point { x: point.x.round(), y: point.y.round() }).length() < 0.2)
    .map(point => (point.x.round().to_int_clamped(), point.y.round().to_int_clamped()))
}

test "the portrait isn't chalked before its day, when it could be traced" {
  set_time_limit(120s)

  // The player's own patch has no portrait, so its pumpkin never has chalk on it.
  (tab, bare) = (open_quick_tab("/?round=forty-winks"), open_quick_tab("/?round=own-patch"))
  eyes_and_mouth = rounds[1].portraits()[0].face
  expect eyes_and_mouth.size == 3
  for day in [0, 9, 10] {
    for either in [tab, bare] { either.type("Day", "{day}") }
    wait(2s)
    for outline in eyes_and_mouth {
      for (x, y) in places_on(outline)[..3] {
        (shown, skin) = (color_at(tab, x, y), color_at(bare, x, y))
        expect if day == 10 { shown.b > skin.b + 20 } else { shown == skin }
      }
    }
  }
}

test "the cutter follows the pointer without cutting, and the right button doesn't cut either" {
  tab = open_tab("/")
  point_to(tab, 0, 25)
  expect not is_orange(tab, 5, 25) and not is_lit(tab, 5, 25)
  tab.right_click(css("#stage"))
  expect_openings(tab, 2)
  tab.hover("Hint")
  expect is_orange(tab, 5, 25)
}

// The dashed edge of the face runs down the cheek here. It's white, and skin has hardly any blue.
fn shows_face_edge(tab: BrowserTab) -> Bool {
  List.filled_by(9, y => color_at(tab, 68, y)).any(color => color.b > 50)
}

test "a cut that's made by the keys shows where the face ends" {
  tab = open_tab("/")
  expect not shows_face_edge(tab)
  tab.press_in("Make cut 3", "enter")
  expect shows_face_edge(tab)
}

test "the face's edge shows while a cut is being placed, by any means, and not afterward" {
  tab = open_touch_screen("/")
  for means in ["keys", "finger", "mouse", "hover"] {
    match means {
      "keys" => tab.press_in("Cut 1: triangle", "enter")
      "finger" => {
        touch_at(tab, 28, -18)
        tab.finger_up()
      }
      "mouse" => click_at(tab, 28, -18)
      else => point_to(tab, 0, 25)
    }

    expect shows_face_edge(tab)
    tab.press("escape")
    tab.hover("Hint")
    expect not shows_face_edge(tab)
  }
}
