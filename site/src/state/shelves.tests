// No reload and no other tab gives a sixth pumpkin, or loses one that was entered.
import test_tabs { BrowserTab, css, wait }
import ../testing/blind_play { enter_faces, expect_shelf }
import ../testing/carvings { blind_dare, face_code }
import ../testing/playing { call_the_judge, make_face, ribbon_shown }
import ../testing/tabs { open_quick_tab }

with test_tabs

const shelf_key = "shelf/blind-dare-{face_code}"

// A tab can't be put to sleep, so the sleeper has a browser of its own. This gives it all that the
// other has saved, without its hearing.
fn save_unheard(from: BrowserTab, sleeper: BrowserTab) {
  for key in from.stored_keys(:local) {
    sleeper.store(:local, key, from.stored(:local, key), is_heard: false)
  }
}

test "a tab that missed the fifth pumpkin can't enter a sixth" {
  set_time_limit(120s)
  (first, second) = (open_quick_tab(blind_dare), open_quick_tab(blind_dare, browser: "sleeper"))
  _ = enter_faces(first, [24, 22, 21, 20])
  save_unheard(first, second)
  second.reload()
  make_face(second, 16)
  _ = enter_faces(first, [19])

  // It's refused even if the cuts that it has are the newest.
  cuts_before = second.stored(:local, "progress")
  save_unheard(first, second)
  if each(false, true) {
    second.store(:local, "progress", cuts_before, is_heard: false)
  }

  expect_shelf(second, ["35%", "43%", "48%", "55%"], 1)
  second.click("Call the judge")
  expect second.is_visible("Another tab has played this round since, so no pumpkin was used.")
  expect second.stored(:local, shelf_key) == first.stored(:local, shelf_key)
  for tab in [first, second] {
    expect_shelf(tab, ["35%", "43%", "48%", "55%", "64%"], 0)
    expect ribbon_shown(tab) == "Yellow ribbon"
  }
}

test "a tab that missed a change to the cuts doesn't use a pumpkin on cuts that it never showed" {
  set_time_limit(120s)
  (first, second) = (open_quick_tab(blind_dare), open_quick_tab(blind_dare, browser: "sleeper"))
  make_face(first, 19)
  make_face(second, 16)
  save_unheard(first, second)
  second.click("Call the judge")
  expect_shelf(second, [], 5)
  expect call_the_judge(second) == "Yellow ribbon"
}

test "two tabs that call the judge at the same time share the five pumpkins" {
  set_time_limit(120s)
  (first, second) = (open_quick_tab(blind_dare), open_quick_tab(blind_dare))
  make_face(first, 20)
  first.click("Call the judge")
  expect_shelf(second, ["55%"], 4)
  expect second.is_disabled("Call the judge")
  make_face(second, 19)
  second.click("Call the judge")
  expect_shelf(first, ["55%", "64%"], 3)
  expect_shelf(second, ["55%", "?"], 3)
  wait(4s)
  expect first.count(css(".verdict")) == 0 and second.texts(css(".verdict b")) == ["64%"]
}

test "a pumpkin that can't be saved isn't entered, and shows nothing" {
  tab = open_quick_tab(blind_dare)
  make_face(tab, 19)
  tab.set_storage_full(true)
  tab.click("Call the judge")
  expect tab.is_visible("This browser wouldn't save the pumpkin, so it wasn't entered.")
  wait(4s)
  expect_shelf(tab, [], 5)
  expect tab.value("Day") == "0" and tab.count(css(".verdict")) == 0
  tab.set_storage_full(false)
  expect call_the_judge(tab) == "Yellow ribbon"
}

test "a save of other progress never loses a pumpkin, and a shelf that goes shuts the days" {
  tab = open_quick_tab(blind_dare)
  _ = enter_faces(tab, [19])
  cuts = tab.stored(:local, "progress")
  tab.store(:local, "progress", `{"carvings": {}, "bests": {}}`)
  expect_shelf(tab, ["64%"], 4)

  tab.store(:local, "progress", cuts)
  tab.type("Day", "10")
  tab.store(:local, shelf_key, none)
  expect tab.value("Day") == "0" and tab.is_disabled("Day")
}

test "a shelf that can't be read is set aside, and not erased" {
  damaged =
    each("[1, 2]", `{"entries": [{"cuts": [], "mark": 101}], "on_card": 0}`, `{"on_card": 3}`)
  tab = open_quick_tab(blind_dare)
  tab.store(:local, shelf_key, damaged)
  tab.click("Make cut 1")
  tab.click("Call the judge")
  expect_shelf(tab, ["?"], 4)
  expect tab.stored(:local, "unread/{shelf_key}") == damaged
}
