import test_tabs { BrowserTab, css, wait }
import ../rules/blind_contest { blind_rounds }
import ../testing/blind_play { card_caption, enter_faces, expect_shelf }
import ../testing/carvings { blind_dare }
import ../testing/playing { call_the_judge, carve, make_face, ribbon_shown }
import ../testing/tabs { open_quick_tab }

with test_tabs

// The site's own address, with no slash after it.
fn home(tab: BrowserTab) -> Text {
  tab.visit("/?round=own-patch")
  tab.click("Make cut 1")
  tab.value("The dare's link").cut_text("/?").0
}

test "a blue ribbon ends a blind dare, whose result has the marks and the link" {
  set_time_limit(120s)
  tab = open_quick_tab(blind_dare)
  expect enter_faces(tab, [20, 19, 17])
    == ["55% No ribbon this time", "64% Yellow ribbon", "85% Red ribbon"]

  // The end of the round would give the mark away.
  make_face(tab, 16)
  tab.click("Call the judge")
  wait(3s)
  expect not tab.is_visible("The round has ended") and not tab.is_visible("Your result")
  expect card_caption(tab) == "Pumpkin 3: 85% alike" and ribbon_shown(tab) == "Red ribbon"
  wait(1s)
  expect tab.texts(css(".verdict h2")) == ["Blue ribbon"] and tab.is_visible("That ends the round.")
  expect tab.count(css(".next")) == 0
  tab.click("Keep carving")
  expect_shelf(tab, ["55%", "64%", "85%", "100%"], 1)
  make_face(tab, 18)
  expect tab.is_visible("The round has ended") and tab.is_disabled("Call the judge")

  tab.click("Copy the result")
  result = tab.value("Your result")
  expect tab.copied() == result
  expect result == "Carve for Next Week, blind dare: 55% 64% 85% 100% {home(tab)}{blind_dare}"
  friend = open_quick_tab(blind_dare, browser: "friend")
  expect_shelf(friend, [], 5)
  expect friend.is_visible("Cuts: 0 of 4")
}

test "after the fifth pumpkin the hints, days and overlay work, but the ribbon stays" {
  set_time_limit(120s)
  tab = open_quick_tab(blind_dare)
  _ = enter_faces(tab, [24, 22, 18, 20])
  expect tab.is_disabled("Hint")
  expect enter_faces(tab, [21]) == ["48% No ribbon this time"]
  expect_shelf(tab, ["35%", "43%", "73%", "55%", "48%"], 0)
  expect tab.is_visible("The round has ended") and ribbon_shown(tab) == "Yellow ribbon"
  tab.click("Hint")
  expect tab.is_visible("Fill the green outline with the smile, size 5, turned 0°.")
  make_face(tab, 16)
  tab.type("Day", "7")
  expect tab.texts(css("output")) == ["Day 7"]
  for _ in 0..2 {
    expect card_caption(tab) == "100% alike" and tab.is_disabled("Call the judge")
    expect ribbon_shown(tab) == "Yellow ribbon"
    expect tab.name_of(css(".scale")) == "Your best mark is 73%"
    tab.reload()
  }
}

// Uses all five pumpkins on one cut, and then follows the hints.
fn lose_and_follow_hints(tab: BrowserTab, number: Int) {
  tab.click("Make cut 1")
  for _ in 0..5 {
    expect tab.count(css(".next")) == 0
    for button in [css(".cuts button:first-child"), "Nudge down"] { tab.click(button) }
    expect call_the_judge(tab) == "No ribbon this time"
    tab.press("escape")
  }

  tab.click("Start over")
  for cut in blind_rounds[number - 1].champion {
    tab.click("Hint")
    expect tab.has_text(
      css(".advice"),
      "{cut.cutter.name}, size {cut.size}, turned {cut.degrees()}°",
    )
    carve(tab, [cut])
  }

  expect card_caption(tab) == "100% alike" and ribbon_shown(tab) is none
}

test "a blind round that has ended has a result, and offers the lowest that hasn't" {
  set_time_limit(180s)
  tab = open_quick_tab(blind_dare)
  site = home(tab)
  for before, number in [1, 100] {
    tab.visit("/?round=blind-{number}")
    lose_and_follow_hints(tab, number)
    marks = tab.texts(css(".shelf button")).join(" ")
    expect tab.value("Your result")
      == "Carve for Next Week, blind round {number}: {marks} {site}/?round=blind-{number}"
    tab.click("Blind round 2")
    expect tab.texts(css(".round h2")) == ["Blind Round 2"]
    tab.click("Blind rounds")
    expect tab.is_visible("Blind round {number}, 5 pumpkins used")
    expect tab.count(css(".used")) == 5 * (before + 1)
  }
}

// This is a shelf as the page first saved it. Every later version has to read it the same way.
const won_at_once =
  `{"entries":[{"cuts":[{"cutter":"grin","x":1,"y":2,"turn":3,"size":4}],"mark":88}],"on_card":0}`

test "a blind round's last verdict offers the next, and none is offered once all have ended" {
  set_time_limit(120s)
  tab = open_quick_tab("/?round=blind-3")
  for number in 1..=100 {
    if number is not 3 | 42 {
      tab.store(:local, "shelf/blind-{number}", won_at_once, is_heard: false)
    }
  }

  carve(tab, blind_rounds[2].champion)
  expect call_the_judge(tab) == "Blue ribbon"
  tab.click(css(".verdict .next", text: "Blind round 42"))
  expect tab.address() == "/?round=blind-42" and tab.count(css("dialog")) == 0
  tab.store(:local, "shelf/blind-42", won_at_once)
  expect_shelf(tab, ["88%"], 4)
  expect tab.is_visible("Your result") and tab.count(css(".next")) == 0
}
