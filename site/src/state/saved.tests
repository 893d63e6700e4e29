// What's kept between visits, and shared between tabs.
import test_tabs { BrowserTab, css, open_blank_tab, open_tab, wait }
import ../testing/playing { call_the_judge, expect_openings, marks_shown }
import ../testing/pointer { click_at, drag }
import ../testing/tabs { open_quick_tab }

with test_tabs

// This is progress as the first version of the page saves it. Every later one has to read it the
// same way, so don't change it to suit the code.
const earlier_visit: Str = embed "earlier_visit.json"

fn come_back_to(address: Str) -> BrowserTab {
  tab = open_blank_tab()
  tab.store(:local, "progress", earlier_visit)
  tab.visit(address)
  tab
}

test "the ribbons from an earlier visit are still in their rounds" {
  tab = come_back_to("/")
  labels = [
    "Round 1: Old Faithful, blue ribbon",
    "Round 2: Forty Winks, red ribbon",
    "Round 3: The Charmer, yellow ribbon",
    "Round 4: Fair-Weather Friend, blue ribbon",
    "Round 5: The Howl, red ribbon",
    "Round 6: Sweet Tooth, yellow ribbon",
    "Round 7: The Colonel, blue ribbon",
    "Round 8: Two-Faced, red ribbon",
  ]
  for label in labels { expect tab.is_visible(label) }
}

test "the cuts from an earlier visit get the marks that they got then" {
  tab = come_back_to("/?round=sweet-tooth")
  expect tab.is_visible("Cuts: 4 of 5") and marks_shown(tab) == ["68% alike", "59% alike"]
}

test "a dare from an earlier visit has its cuts, its mark and its ribbon" {
  tab = come_back_to("/?dare=02041d1e2b08083b412205")
  expect tab.is_visible("Cuts: 2 of 3") and marks_shown(tab) == ["75% alike"]
  expect tab.name_of(css(".pinned svg")) == "Red ribbon"
}

test "a dare has the same cuts and ribbon if its link is in capitals" {
  tab = come_back_to("/?dare=02041D1E2B08083B412205")
  expect tab.is_visible("Cuts: 2 of 3") and tab.name_of(css(".pinned svg")) == "Red ribbon"
}

test "a dare that was saved in capitals keeps its cuts, and the best ribbon of any spelling" {
  (small, capitals) = ("dare-02041d1e2b08083b412205", "dare-02041D1E2B08083B412205")
  bests = each(`"ONE": 76, "TWO": 60`, `"TWO": 60, "ONE": 76`)
  saved = earlier_visit.replace("\"{small}\": 76", bests).replace(small, "ONE")
  tab = open_blank_tab()
  tab.store(:local, "progress", saved.replace("ONE", capitals).replace("TWO", small))
  tab.visit("/?dare=02041d1e2b08083b412205")
  expect tab.is_visible("Cuts: 2 of 3") and tab.name_of(css(".pinned svg")) == "Red ribbon"
}

test "a player's own carving from an earlier visit makes the link that it made then" {
  tab = come_back_to("/?round=own-patch")
  expect tab.value("The dare's link").ends_with("/?dare=02041d1e2b08083b412205")
}

test "a reload keeps the round and its cuts, as they were after an undo" {
  tab = open_tab("/")
  tab.click("Round 2: Forty Winks")
  for x in [-30, 30] { click_at(tab, x, 0) }
  tab.click("Undo")
  tab.reload()
  expect tab.texts(css(".round h2")) == ["Forty Winks"]
  expect_openings(tab, 1)
}

test "a second tab's cuts show in the first, whose Undo can't erase them" {
  (first, second) = (open_tab("/"), open_tab("/"))
  click_at(first, 0, 30)
  expect_openings(second, 3)
  second.click("Triangle")
  click_at(second, 0, -35)
  expect_openings(first, 4)
  expect first.is_disabled("Undo")

  // Work on another round leaves this one's history alone.
  first.click("Round 2: Forty Winks")
  click_at(first, 0, 0)
  expect second.is_enabled("Undo")
  expect_openings(second, 4)
}

test "a tab that missed another's ribbon doesn't erase it" {
  tab = open_quick_tab("/")
  tab.store(:local, "progress", earlier_visit, is_heard: false)
  click_at(tab, 0, 36)
  expect call_the_judge(tab) == "No ribbon this time"
  tab.reload()
  expect tab.count(css(".won")) == 8 and tab.is_visible("Round 1: Old Faithful, blue ribbon")
  expect tab.is_visible("Cuts: 3 of 4")
}

test "a tab that missed another's carving doesn't save over it" {
  tab = open_tab("/?round=own-patch")
  tab.store(:local, "progress", earlier_visit, is_heard: false)
  tab.click("Make cut 1")
  tab.reload()
  expect tab.value("The dare's link").ends_with("/?dare=02041d1e2b08083b412205")
}

test "whatever a tab that missed a save does next, it takes up the newer carving" {
  set_time_limit(120s)
  tab = open_quick_tab("/?round=sweet-tooth")

  // This leaves a cut selected, with a step to undo and one to redo.
  click_at(tab, 20, 0)
  for key in ["down", "ctrl+z"] { tab.press(key) }
  tab.store(:local, "progress", earlier_visit, is_heard: false)
  match each(
    "stamp",
    "drag",
    "slide",
    "Nudge up",
    "Mirror",
    "Remove",
    "Undo",
    "Redo",
    "Start over",
  ) {
    "stamp" => click_at(tab, -30, 0)
    "drag" => drag(tab, (20, 0), (20, 30))
    "slide" => tab.type("Size", "9")
    button => tab.click(button)
  }

  expect marks_shown(tab) == ["68% alike", "59% alike"] and tab.is_disabled("Undo")
  tab.reload()
  expect marks_shown(tab) == ["68% alike", "59% alike"]
}

test "a save that was missed while the judge waited withdraws the pumpkin" {
  tab = open_quick_tab("/?dare=02041d1e2b08083b412205")
  tab.click("Make cut 1")
  tab.click("Call the judge")
  tab.store(:local, "progress", earlier_visit, is_heard: false)
  wait(4s)
  expect tab.count(css(".verdict")) == 0
  expect tab.value("Day") == "0" and marks_shown(tab) == ["75% alike"]

  // The next call's verdict is all about the newer carving.
  expect call_the_judge(tab) == "Red ribbon"
  expect tab.texts(css(".verdict li")) == ["Day 10: 75%"]
}

test "two tabs that wait for the judge at the same time both keep their ribbons" {
  (first, second) = (open_quick_tab("/"), open_quick_tab("/?dare=010536142405"))
  click_at(first, 0, 16)
  click_at(second, 0, -20)
  first.click("Call the judge")
  expect call_the_judge(second) == "Blue ribbon"
  for tab in [first, second] {
    tab.reload()
    expect tab.name_of(css(".pinned svg")) == "Blue ribbon"
  }
}

test "carving goes on when the browser's storage is full" {
  tab = open_tab("/")
  tab.set_storage_full(true)
  click_at(tab, 0, 16)
  expect_openings(tab, 3)
  tab.click("Round 2: Forty Winks")
  tab.back()
  expect marks_shown(tab) == ["100% alike"]
}

test "cuts that didn't fit in storage are saved once there's room" {
  tab = come_back_to("/?round=own-patch")
  tab.set_storage_full(true)
  for place in ["Make cut 3", "Make cut 4", "Cut 1: moon"] { tab.click(place) }
  tab.click("Round 2: Forty Winks, red ribbon")
  tab.set_storage_full(false)
  tab.click("Make cut 1")
  tab.visit("/?round=own-patch")
  expect tab.is_visible("Cuts: 4 of 12")
}

test "a saved cut that can't be read costs no ribbon, and no other cut" {
  tab = open_blank_tab()
  tab.store(:local, "progress", earlier_visit.replace("triangle", "star"))
  tab.visit("/?round=sweet-tooth")
  expect tab.count(css(".won")) == 8 and tab.is_visible("Cuts: 3 of 5")
}

// What the page saves if it opens with this text, and a cut is then made in round 2.
fn saved_after_a_cut(tab: BrowserTab, text: Str) -> Text? {
  tab.store(:local, "progress", text, is_heard: false)
  tab.reload()
  tab.click("Make cut 1")
  tab.stored(:local, "progress")
}

test "wherever an unreadable cut, carving or score is, all the rest is kept" {
  set_time_limit(120s)
  tab = open_tab("/?round=forty-winks")
  whole = saved_after_a_cut(tab, earlier_visit)
  bad_cuts = [`{"cutter": "star"},`, `{"cutter": "leaf", "x": 55},`, `{"size": 2},`, "null,"]
  bad_entries = [`"ninth": 101,`, `"ninth": "blue",`, `"ninth": {},`]
  lines = earlier_visit.lines()
  for index, line in lines {
    bad = if line.contains("cutter") {
      bad_cuts[index % 4]
    } else if line.starts_with(`    "`) {
      bad_entries[index % 3]
    } else {
      continue
    }

    damaged = (lines[..index] + [bad] + lines[index..]).join("\n")
    expect saved_after_a_cut(tab, damaged) == whole
    expect tab.stored(:local, "progress.replaced") == damaged
  }
}

test "saved text that can't be read is set aside, and not erased" {
  (damaged, key): (Text, Str) = each(
    (earlier_visit.replace("fangs", "tusks"), "progress.replaced"),
    (earlier_visit.first_bytes(500), "progress.unread"),
    ("[1, 2]", "progress.unread"),
  )
  tab = open_blank_tab()
  tab.store(:local, "progress", damaged)
  tab.visit("/")
  click_at(tab, 0, 16)
  expect tab.stored(:local, key) == damaged
}
