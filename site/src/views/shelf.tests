import test_tabs { BrowserTab, css, wait }
import ../testing/blind_play { card_caption, enter_faces }
import ../testing/carvings { blind_dare, face_at, face_dare }
import ../testing/pixels { card_picture, red }
import ../testing/playing { carve, make_face }
import ../testing/tabs { open_quick_tab }

with test_tabs

fn smile_place(tab: BrowserTab) -> Text? { tab.attribute("Cut 3: smile", "title") }

test "the card keeps the pumpkin that was entered while the carving goes on" {
  set_time_limit(120s)
  ordinary = open_quick_tab(face_dare)
  carve(ordinary, face_at(20))
  at_20 = card_picture(ordinary)
  expect at_20.has(red)

  tab = open_quick_tab(blind_dare)
  _ = enter_faces(tab, [20])
  expect card_caption(tab) == "Pumpkin 1: 55% alike" and card_picture(tab) == at_20
  make_face(tab, 19)
  expect card_caption(tab) == "Pumpkin 1: 55% alike" and card_picture(tab) == at_20

  // The next pumpkin's overlay would give its mark away.
  tab.click("Call the judge")
  wait(3s)
  expect card_caption(tab) == "Pumpkin 1: 55% alike" and card_picture(tab) == at_20
  wait(1s)
  expect card_caption(tab) == "Pumpkin 2: 64% alike" and card_picture(tab) != at_20
}

test "choosing a pumpkin puts it on the card, and takes its cuts as one step to undo" {
  set_time_limit(120s)
  tab = open_quick_tab(blind_dare)
  _ = enter_faces(tab, [24])
  first_picture = card_picture(tab)
  expect enter_faces(tab, [22, 18]) == ["43% No ribbon this time", "73% Yellow ribbon"]
  tab.click("Pumpkin 1: 35%")
  expect smile_place(tab) == "24 down" and tab.value("Day") == "0" and tab.is_enabled("Day")
  expect card_caption(tab) == "Pumpkin 1: 35% alike" and card_picture(tab) == first_picture
  expect tab.name_of(css(".scale")) == "Your best mark is 73%"
  expect tab.attribute(css(".filled"), "style") == "width: 73%;"
  tab.click("Undo")
  expect smile_place(tab) == "18 down"
  tab.reload()
  expect card_caption(tab) == "Pumpkin 1: 35% alike"
  expect tab.texts(css(".shelf [aria-pressed=true]")) == ["35%"]
}
