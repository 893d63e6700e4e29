// When a picture can be saved, what it's of, and that saving it changes nothing.
import test_tabs { BrowserTab, open_tab, wait }
import ../rules/contest { rounds }
import ../testing/blind_play { enter_faces }
import ../testing/carvings { blind_dare, face_at, face_dare }
import ../testing/playing { carve, make_face, saved_cuts }
import ../testing/pointer { click_at, point_to, press_at }
import ../testing/tabs { open_quick_tab }

// Nothing is painted here. The files themselves are read in paint/triptych.tests.
type FakeCamera {}

FakeCamera is Camera {
  fn save(self, _cuts: List<Cut>, _caption: Caption) -> Camera.save { :saved }
}

with test_tabs, Camera = FakeCamera {}

const button = "Save a picture"

fn saved_caption(tab: BrowserTab) -> Text {
  before = Camera.save.calls.size
  tab.click(button)
  expect Camera.save.calls.size == before + 1
  caption = Camera.save.calls[before].args.caption
  expect caption.title == "Carve for Next Week"
  "{caption.round_name} | {caption.marks}"
}

test "no picture can be saved while there are no cuts" {
  tab = open_tab("/?round=sweet-tooth")
  expect tab.is_disabled(button) and tab.attribute(button, "title") is none
  tab.click("Fangs")
  click_at(tab, 0, 32)
  expect saved_caption(tab) == "Sweet Tooth | Day 4: 41%, Day 10: 34%"
  tab.click("Remove")
  expect tab.is_disabled(button)
}

test "a caption names one's own patch with no mark, and a dare with its mark" {
  set_time_limit(120s)
  (address, caption) =
    each(("/?round=own-patch", "Your Own Patch | "), (face_dare, "A Friend's Dare | Day 10: 100%"))
  tab = open_tab(address)
  carve(tab, face_at(16))
  expect saved_caption(tab) == caption
}

test "a caption's mark follows the cuts" {
  set_time_limit(120s)
  tab = open_tab("/")
  click_at(tab, 0, 16)
  expect saved_caption(tab) == "Old Faithful | Day 10: 100%"
  for (smile, mark) in [(20, 55), (19, 64)] {
    make_face(tab, smile)
    expect saved_caption(tab) == "Old Faithful | Day 10: {mark}%"
  }

  tab.click("Round 8: Two-Faced")
  carve(tab, rounds[7].champion)
  expect saved_caption(tab) == "Two-Faced | First night: 92%, Day 10: 100%"
}

test "the page says so if the browser can't make the picture, and can try again" {
  tab = open_quick_tab("/")
  sorry = "This browser couldn't make the picture."
  Camera.save.answer_next(each(:failed, :malformed))
  tab.click(button)
  expect tab.is_visible(sorry)
  wait(10s)
  expect saved_caption(tab) == "Old Faithful | Day 10: 19%" and not tab.is_visible(sorry)
}

test "a blind round has no picture of cuts that haven't been entered" {
  tab = open_quick_tab(each(blind_dare, "/?round=blind-7"))
  tab.click("Make cut 1")
  expect tab.is_disabled(button)
  expect tab.attribute(button, "title") == "In a blind round, a picture waits for the judge's mark."
}

test "a blind round's picture waits for the verdict, even one that ends the round" {
  set_time_limit(120s)
  tab = open_quick_tab(blind_dare)
  for (smile, mark) in [(20, 55), (16, 100)] {
    make_face(tab, smile)
    expect tab.is_disabled(button)
    tab.click("Call the judge")
    wait(3s)
    expect tab.is_disabled(button)
    wait(1s)
    tab.press("escape")
    expect saved_caption(tab) == "A Friend's Blind Dare | Day 10: {mark}%"
  }

  make_face(tab, 19)
  expect saved_caption(tab) == "A Friend's Blind Dare | Day 10: 64%"
}

test "a blind round's picture has its own cuts' mark, and not the card's or the best" {
  set_time_limit(120s)
  tab = open_quick_tab(blind_dare)
  _ = enter_faces(tab, [20, 19])
  tab.click("Undo")
  expect saved_caption(tab) == "A Friend's Blind Dare | Day 10: 55%"
}

test "a picture in the middle of a drag is of the cuts as they stand, and the drag goes on" {
  tab = open_tab("/")
  press_at(tab, 0, 20)
  tab.press_in(button, "enter")
  expect Camera.save.calls.map(call => call.args.cuts) == [face_at(20)]
  point_to(tab, 0, 16)
  tab.pointer_up()
  expect saved_cuts(tab) == face_at(16)
  tab.click("Undo")
  expect saved_cuts(tab) == rounds[0].first_cuts()
}
