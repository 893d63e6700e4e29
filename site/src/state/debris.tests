// Pieces that fall out, as the page shows them.
import test_tabs { BrowserTab, TestColor, wait }
import ../rules/contest { rounds }
import ../rules/cutters { Cut }
import ../testing/carvings { four_moons, frame_of, ring }
import ../testing/pixels { color_at, is_lit, is_orange }
import ../testing/playing { carve, expect_cuts, expect_openings }
import ../testing/pointer { drag }
import ../testing/tabs { open_quick_tab, open_tab_for_tumbling }

with test_tabs

// These leave a square of shell, which reaches 22 grains from the middle.
const frame: List<Cut> = frame_of(0, [28; 4])

fn open_with(address: Str, cuts: [Cut]) -> BrowserTab {
  tab = open_tab_for_tumbling(address)
  carve(tab, cuts)
  tab
}

fn colors_down_the_middle(tab: BrowserTab) -> List<TestColor> {
  List.filled_by(12, step => color_at(tab, 4, 8 * step - 14))
}

// Whether anything is moving on the stage. It's all over when this returns.
fn is_tumbling(tab: BrowserTab) -> Bool {
  wait(200ms)
  early = colors_down_the_middle(tab)
  wait(3s)
  early != colors_down_the_middle(tab)
}

test "a piece that's cut off falls out, and comes back if the cut is undone" {
  tab = open_tab_for_tumbling("/?round=the-howl")
  carve(tab, ring[..3])
  expect not is_lit(tab, -3, 3)

  // The piece is seen tumbling past the chin, and then it's gone.
  carve(tab, ring[3..])
  wait(500ms)
  expect is_lit(tab, -3, 3) and is_orange(tab, 7, 75)
  wait(1s)
  expect is_lit(tab, -3, 3) and not is_orange(tab, 7, 75)
  tab.click("Undo")
  expect not is_lit(tab, -3, 3)
}

test "the shell between two smiles falls out when their tips cross, and not before" {
  set_time_limit(120s)
  tab = open_quick_tab("/?round=own-patch")
  carve(tab, [
    Cut { cutter: :smile, y: 10, size: 3 },
    Cut { cutter: :smile, y: -15, turn: 36, size: 3 },
  ])
  expect_openings(tab, 2)
  expect is_orange(tab, 10, -1)
  drag(tab, (0, -15), (0, -12))
  wait(2s)
  expect_openings(tab, 1)
  expect is_lit(tab, 10, -1)
}

test "the shell between four moons falls out if their tips cross, and stays if they miss" {
  set_time_limit(120s)
  (distance, count) = each((23, 1), (26, 4))
  tab = open_quick_tab("/?round=own-patch")
  carve(tab, four_moons(distance))
  expect_cuts(tab, four_moons(distance))
  wait(2s)
  expect_openings(tab, count)
  expect is_lit(tab, 6, 6) == (count == 1)
}

test "a piece tumbles once, and nothing does when its hole is cut" {
  set_time_limit(120s)
  (address, cuts, extra) = each(
    ("/?round=own-patch", frame, Cut { cutter: :slot, size: 9 }),
    ("/?round=the-howl", rounds[4].champion, Cut { cutter: :circle, y: 16, size: 7 }),
  )
  tab = open_with(address, cuts)
  expect is_tumbling(tab)
  carve(tab, [extra])
  expect not is_tumbling(tab)
}

test "a piece that's put back by Undo stops tumbling, and tumbles again at Redo" {
  set_time_limit(120s)
  tab = open_with("/?round=own-patch", frame)
  wait(200ms)
  tab.click("Undo")
  expect not is_tumbling(tab) and not is_lit(tab, 4, 0)
  tab.click("Redo")
  expect is_tumbling(tab) and is_lit(tab, 4, 0)
}

test "a piece stops tumbling however it's put back" {
  set_time_limit(120s)
  tab = open_with("/?round=own-patch", frame)
  for button in ["Remove", "Start over", "Round 1: Old Faithful"] {
    wait(200ms)
    expect is_orange(tab, 4, 15)
    tab.click(button)
    expect not is_tumbling(tab)
    if tab.is_enabled("Undo") { tab.click("Undo") }
  }
}

test "a piece that has a hole in it tumbles with its hole" {
  set_time_limit(120s)
  tab = open_with("/?round=own-patch", [Cut { cutter: :circle }] + frame)
  expect is_lit(tab, 0, 0) and is_orange(tab, 17, 0)
}

test "a piece goes on falling when another is cut off" {
  set_time_limit(120s)
  tab = open_with("/?round=own-patch", frame)
  wait(200ms)

  // The moon's tips reach the right-hand slot, so the shell between them falls.
  carve(tab, [Cut { cutter: :moon, x: 42, turn: -18 }])
  expect is_orange(tab, 4, 15) and is_orange(tab, 36, 0)
}

test "with reduced motion, a piece is gone at once and nothing tumbles" {
  set_time_limit(120s)
  tab = open_tab_for_tumbling("/?round=own-patch")
  tab.set_reduced_motion(true)
  carve(tab, frame)
  expect is_lit(tab, 4, 15)
  wait(200ms)
  expect is_lit(tab, 4, 15) and not is_tumbling(tab)
}
