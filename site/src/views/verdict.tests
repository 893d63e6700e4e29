import test_tabs { css, open_tab, wait }
import ../rules/contest { rounds }
import ../testing/pixels { age_shown }
import ../testing/playing { call_the_judge, carve, marks_shown, saved_progress }
import ../testing/pointer { click_at, drag }
import ../testing/tabs { open_quick_tab }

with test_tabs

test "a perfect carving wins the blue ribbon on day 10, and leads to the next round" {
  tab = open_quick_tab("/")
  click_at(tab, 0, 16)
  expect tab.texts(css(".goal.reached")) == ["60", "75", "88"]
  expect call_the_judge(tab) == "Blue ribbon"
  expect tab.value("Day") == "10" and tab.texts(css(".verdict li")) == ["Day 10: 100%"]
  tab.click("Next round")
  expect tab.texts(css(".round h2")) == ["Forty Winks"] and tab.is_disabled("Call the judge")
  expect tab.count(css(".pinned")) == 0
  tab.reload()
  expect tab.is_visible("Round 1: Old Faithful, blue ribbon")
}

test "a worse try wins nothing, and doesn't take a ribbon away" {
  tab = open_quick_tab("/")
  click_at(tab, 1, 17)
  expect tab.texts(css(".goal.reached")) == ["60", "75"]
  expect call_the_judge(tab) == "Red ribbon"
  expect tab.is_visible("The blue ribbon takes 88% on every portrait.")
  tab.click("Keep carving")
  drag(tab, (1, 17), (1, 36))
  expect call_the_judge(tab) == "No ribbon this time" and not tab.is_visible("Next round")
  tab.press("escape")
  expect tab.name_of(css(".pinned svg")) == "Red ribbon"
}

test "with two portraits, the worse one decides" {
  tab = open_quick_tab("/?round=fair-weather-friend")
  champion = rounds[3].champion

  // Each wedge covers 397 square grains, and the grin 1,100, so the eyes are 41.9% of the face.
  carve(tab, champion[..2])
  expect marks_shown(tab)[0] is "41% alike" | "42% alike"

  carve(tab, [champion[2].moved_to(0, 39)])
  expect marks_shown(tab) == ["75% alike", "58% alike"]
  expect tab.attribute(css(".filled"), "style") == "width: 58%;"
  expect call_the_judge(tab) == "No ribbon this time"
  expect tab.texts(css(".verdict li")) == ["First night: 75%", "Day 10: 58%"]
  expect tab.count(css(".won")) == 0
}

test "a round that's judged on day 4 gets that day's mark" {
  tab = open_quick_tab("/?round=sweet-tooth")
  carve(tab, rounds[5].champion.map(cut => cut.moved_to(cut.x + 2, cut.y + 1)))
  expect call_the_judge(tab) == "Yellow ribbon"
  expect tab.texts(css(".verdict li")) == ["Day 4: 75%", "Day 10: 70%"]
  tab.click("Keep carving")
  expect tab.name_of(css(".won")) == "Round 6: Sweet Tooth, yellow ribbon"
}

test "an Undo after calling the judge withdraws the pumpkin" {
  tab = open_quick_tab("/")
  first_night = age_shown(tab)
  click_at(tab, 0, 16)
  tab.click("Call the judge")

  // The last of these is in the pause on day 10.
  wait(each(100ms, 2s, 3100ms))
  tab.click("Undo")
  wait(5s)
  expect age_shown(tab) == first_night and marks_shown(tab) == ["19% alike"]
  expect tab.count(css(".verdict")) == 0 and tab.count(css(".won")) == 0
  expect saved_progress(tab).best_in("old-faithful") == 0
  tab.click("Redo")
  expect call_the_judge(tab) == "Blue ribbon" and tab.texts(css(".verdict li")) == ["Day 10: 100%"]
}

test "no change after the call is judged, even if it's undone and day 10 is showing again" {
  set_time_limit(120s)
  tab = open_quick_tab("/")
  click_at(tab, 0, 16)
  for key in ["down", "ctrl+z"] { tab.press(key) }
  tab.click("Call the judge")
  wait(each(100ms, 3s))

  // The call lets go of the cut, so these are the only changes that can follow it directly.
  match each("Undo", "Redo", "Start over", "Make cut 4", "another tab") {
    "another tab" => {
      other = open_tab("/")
      for button in ["Make cut 4", "Undo"] { other.click(button) }
    }
    button => {
      tab.click(button)
      tab.click(if button == "Undo" { "Redo" } else { "Undo" })
    }
  }

  expect tab.value("Day") == "0" and marks_shown(tab) == ["100% alike"]
  tab.type("Day", "10")
  wait(4s)
  expect tab.count(css(".verdict")) == 0 and saved_progress(tab).best_in("old-faithful") == 0
}

test "turning and sizing the next cut doesn't withdraw the pumpkin" {
  tab = open_quick_tab("/")
  click_at(tab, 0, 16)
  tab.click("Call the judge")
  for (time, key) in [(1s, "e"), (2s, "w")] {
    wait(time)
    tab.press(key)
  }

  wait(1s)
  expect tab.texts(css(".reading")) == ["5°", "6"]
  expect tab.texts(css(".verdict li")) == ["Day 10: 100%"]
}

test "a judge who was called to one round doesn't judge another" {
  tab = open_quick_tab("/")
  tab.click("Call the judge")
  wait(1s)
  tab.click("Round 2: Forty Winks")
  tab.type("Day", "10")
  wait(5s)
  expect tab.count(css(".verdict")) == 0
}

test "pausing, or leaving the round, withdraws the pumpkin" {
  tab = open_quick_tab("/")
  click_at(tab, 0, 16)
  tab.click("Call the judge")
  wait(1s)
  tab.click(each("Pause", "Round 2: Forty Winks"))
  wait(5s)
  expect tab.count(css(".verdict")) == 0 and tab.count(css(".won")) == 0
}

test "the judge can be called again straight after a pause" {
  tab = open_quick_tab("/")
  click_at(tab, 0, 16)
  tab.click("Call the judge")
  wait(1s)
  tab.click("Pause")
  expect call_the_judge(tab) == "Blue ribbon"
}

test "however and whenever the pumpkin is withdrawn, the judge is gone at once, and for good" {
  set_time_limit(120s)
  tab = open_quick_tab("/")

  // The days take 2.8 seconds to pass, and the judge then looks for 0.7 more.
  time = each(1s, 3s)
  for way in ["key", "slider", "pumpkin", "Triangle", "Round 2: Forty Winks"] {
    tab.click("Call the judge")
    wait(time)
    expect tab.is_visible("The judge is on the way…")
    match way {
      "key" => tab.press("a")
      "slider" => tab.type("Day", "2")
      "pumpkin" => click_at(tab, 0, 16)
      button => tab.click(button)
    }

    tab.type("Day", "10")
    expect not tab.is_visible("The judge is on the way…")
    wait(1s)
    expect tab.count(css(".verdict")) == 0
  }
}

test "going Back closes the verdict" {
  tab = open_quick_tab("/?round=forty-winks")
  tab.click("Round 1: Old Faithful")
  _ = call_the_judge(tab)
  tab.back()
  expect tab.count(css(".verdict")) == 0
}
