import test_tabs { css, open_tab }
import ../rules/cutters { Cut }
import ../rules/pumpkin { Pumpkin }
import ../state/commands
import ../testing/carvings { blind_dare, face_at, face_dare }
import ../testing/pixels { color_on_card, gold }
import ../testing/playing { call_the_judge, carve, expect_openings, marks_shown }
import ../testing/tabs { open_quick_tab }

with test_tabs

const face: List<Cut> = [
  Cut { cutter: :moon, x: -25, y: -10, turn: 7, size: 8 },
  Cut { cutter: :fangs, x: 5, y: 25, turn: -2 },
]

test "a friend who opens a dare gets its portrait but not its cuts, and can win it" {
  set_time_limit(120s)
  tab = open_tab("/")
  tab.click("Carve your own")
  expect tab.count(css(".cutters button")) == 9 and tab.is_visible("Cuts: 0 of 12")
  expect not tab.is_visible("Copy the dare") and not tab.is_visible("Call the judge")
  carve(tab, face)
  tab.click("Copy the dare")
  link = tab.value("The dare's link")
  expect tab.copied() == link and link.starts_with("http")

  friend = open_quick_tab("/?{link.cut('?').1 else ""}", browser: "friend")
  expect friend.texts(css(".round h2")) == ["A Friend's Dare"]
  expect marks_shown(friend) == ["0% alike"]
  expect_openings(friend, 0)
  carve(friend, face)
  expect marks_shown(friend) == ["100% alike"]
  expect call_the_judge(friend) == "Blue ribbon" and not friend.is_visible("Next round")
}

test "an arrow key in the link's box doesn't move the cut" {
  tab = open_tab("/?round=own-patch")
  tab.click("Make cut 1")
  tab.press_in("The dare's link", "left")
  expect tab.value("The dare's link").ends_with("=010036282405")
}

test "no shortcut acts from inside the link's box" {
  tab = open_tab("/?round=own-patch")
  tab.click("Make cut 1")

  // After these, every command has something to do.
  for key in ["right", "right", "ctrl+z", "d"] { tab.press(key) }
  tab.focus("The dare's link")
  before = (tab.screen(), tab.value("The dare's link"))
  for keys in commands.keyed.map(it => it.keys.replace("mod", "ctrl")) + ["backspace"] {
    tab.press(keys)
    expect (tab.screen(), tab.value("The dare's link")) == before
  }
}

test "the forecast shows the face on day 10" {
  tab = open_tab("/?round=own-patch")
  slot = Cut { cutter: :slot, y: -20 }
  carve(tab, [slot])
  sunk_to = Pumpkin([slot]).sags[10].moved(slot.middle()).y.round().to_int_clamped()
  expect color_on_card(tab, 0, -20) != gold and color_on_card(tab, 0, sunk_to) == gold
}

test "Blind is off at first, and ticking it makes a blind dare's link" {
  tab = open_tab("/?round=own-patch")
  expect not tab.is_checked("Blind")
  carve(tab, face_at(16))
  expect tab.value("The dare's link").ends_with(face_dare)
  tab.click("Blind")
  tab.click("Copy the dare")
  link = tab.value("The dare's link")
  expect tab.copied() == link and link.ends_with(blind_dare)
}
