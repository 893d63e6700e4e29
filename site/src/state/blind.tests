// Until a blind round ends, the page doesn't show how cuts that haven't been entered would sag.
import test_tabs { BrowserTab, css, wait }
import ../rules/dare { code_for }
import ../rules/mesh { day_name }
import ../testing/blind_play { enter_faces, expect_shelf }
import ../testing/carvings { blind_dare, face_at, face_dare, twelve_circles }
import ../testing/pixels { age_shown, blue, card_picture }
import ../testing/playing { call_the_judge, carve, make_face, marks_shown, ribbon_shown }
import ../testing/pointer { click_at }
import ../testing/tabs { open_quick_tab }

with test_tabs

const why_shut = "The days stay shut until you call the judge."

fn are_days_open(tab: BrowserTab) -> Bool {
  is_open = tab.is_enabled("Day")
  expect tab.is_enabled("Play the ten days") == is_open and tab.is_visible(why_shut) != is_open
  is_open
}

test "the right cuts get no mark, no hint and no later day until they're entered" {
  set_time_limit(120s)
  tab = open_quick_tab(blind_dare)
  (portrait_alone, first_night) = (card_picture(tab), age_shown(tab))
  expect portrait_alone.has(blue) and not are_days_open(tab)
  carve(tab, face_at(16))
  expect marks_shown(tab).is_empty() and tab.count(css(".goal.reached")) == 0
  expect_shelf(tab, [], 5)
  expect tab.name_of(css(".scale")) == "You have no mark yet"
  expect tab.is_disabled("Hint") and card_picture(tab) == portrait_alone

  expect not are_days_open(tab)
  tab.press("d")
  tab.click(css(".portrait"))
  wait(2s)
  expect age_shown(tab) == first_night
}

test "an ordinary round's day and hint don't carry over to a blind one" {
  tab = open_quick_tab(blind_dare)
  first_night = age_shown(tab)
  tab.click("Round 1: Old Faithful")
  tab.click("Hint")
  expect tab.has_text(css(".advice"), "green outline")
  tab.click("Play the ten days")
  wait(1s)
  tab.back()
  wait(2s)
  expect age_shown(tab) == first_night and not tab.has_text(css(".advice"), "green outline")
}

test "the days open for the cuts that were entered, in any order, and the judge for any others" {
  set_time_limit(120s)
  tab = open_quick_tab(blind_dare)
  expect tab.is_disabled("Call the judge")
  expect enter_faces(tab, [20]) == ["55% No ribbon this time"]
  expect_shelf(tab, ["55%"], 4)
  expect are_days_open(tab) and tab.is_disabled("Call the judge")
  for day in 0..=10 {
    tab.type("Day", "{day}")
    expect tab.texts(css("output")) == [day_name(day)]
  }

  make_face(tab, 19)
  expect not are_days_open(tab) and tab.is_enabled("Call the judge")
  expect tab.name_of(css(".scale")) == "Your best mark is 55%"
  tab.click("Undo")
  expect are_days_open(tab)

  for button in ["Cut 1: triangle", "Remove", "Triangle"] { tab.click(button) }
  expect not are_days_open(tab)
  click_at(tab, -28, -18)
  expect are_days_open(tab) and tab.is_disabled("Call the judge")
  expect tab.is_visible("These cuts are entered")
}

test "the mark is hidden until the verdict, and nothing withdraws the pumpkin" {
  set_time_limit(120s)
  tab = open_quick_tab(blind_dare)
  make_face(tab, 19)
  tab.click("Call the judge")
  wait(1s)
  expect_shelf(tab, ["?"], 4)
  expect not tab.screen().contains("64%") and ribbon_shown(tab) is none
  expect tab.count(css(".goal.reached, .ribbon-yellow:not(.goal)")) == 0
  match each("Undo", "Pause", "undo key", "reload", "round 1", "another tab") {
    "undo key" => tab.press("ctrl+z")
    "reload" => tab.reload()
    "round 1" => {
      tab.click("Round 1: Old Faithful")
      tab.back()
    }
    "another tab" => open_quick_tab(blind_dare).click("Make cut 4")
    button => tab.click(button)
  }

  for time in [0s, 4s] {
    wait(time)
    expect_shelf(tab, ["64%"], 4)
    expect tab.count(css(".verdict")) == 0 and ribbon_shown(tab) == "Yellow ribbon"
  }
}

test "a blind dare and the same dare unticked keep their progress apart" {
  set_time_limit(120s)
  tab = open_quick_tab(face_dare)
  carve(tab, face_at(16))
  expect marks_shown(tab) == ["100% alike"] and call_the_judge(tab) == "Blue ribbon"
  for address in [blind_dare, "/?round=blind-1"] {
    tab.visit(address)
    expect_shelf(tab, [], 5)
    expect tab.is_visible("Cuts: 0 of 4") and ribbon_shown(tab) is none
  }
}

// All that's written, and all that's drawn apart from the fresh cuts themselves.
fn all_shown(tab: BrowserTab) -> (Text, Text?, Int, List<(Int, Int, Int)>) {
  bar = tab.attribute(css(".filled"), "style")
  (tab.screen(), bar, tab.count(css(".goal.reached")), card_picture(tab))
}

test "the page is the same for the right cuts as for wrong ones, before and after a pumpkin" {
  set_time_limit(120s)
  tab = open_quick_tab(blind_dare)
  for smiles in [List<Int>(), [19]] {
    _ = enter_faces(tab, smiles)
    make_face(tab, 36)
    wrong = all_shown(tab)
    make_face(tab, 16)
    expect all_shown(tab) == wrong
  }
}

test "the largest blind dare takes thirteen cuts, and keeps them on its shelf" {
  set_time_limit(120s)
  tab = open_quick_tab("/?blind-dare={code_for(twelve_circles)}")
  carve(tab, twelve_circles + [twelve_circles[0]])
  expect call_the_judge(tab) == "Blue ribbon"
  tab.reload()
  for button in ["Start over", "Pumpkin 1: 100%"] { tab.click(button) }
  expect tab.is_visible("Cuts: 13 of 13") and marks_shown(tab) == ["100% alike"]
}
