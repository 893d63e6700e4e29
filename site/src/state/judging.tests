// What withdraws a pumpkin from the judge. Blind rounds are in blind.tests and shelves.tests.
import test_tabs { css, open_tab, wait }
import ../testing/pixels { age_shown }
import ../testing/playing { call_the_judge, marks_shown, saved_progress }
import ../testing/pointer { click_at }
import ../testing/tabs { open_quick_tab }

with test_tabs

test "an Undo after calling the judge withdraws the pumpkin" {
  tab = open_quick_tab("/")
  first_night = age_shown(tab)
  click_at(tab, 0, 16)
  tab.click("Call the judge")

  // The last of these is in the pause on day 10.
  wait(each(100ms, 2s, 3100ms))
  tab.click("Undo")
  wait(5s)
  expect age_shown(tab) == first_night and marks_shown(tab) == ["19% alike"]
  expect tab.count(css(".verdict")) == 0 and tab.count(css(".won")) == 0
  expect saved_progress(tab).best_in("old-faithful") == 0
  tab.click("Redo")
  expect call_the_judge(tab) == "Blue ribbon" and tab.texts(css(".verdict li")) == ["Day 10: 100%"]
}

test "no change after the call is judged, even if it's undone and day 10 is showing again" {
  set_time_limit(120s)
  tab = open_quick_tab("/")
  click_at(tab, 0, 16)
  for key in ["down", "ctrl+z"] { tab.press(key) }
  tab.click("Call the judge")
  wait(each(100ms, 3s))

  // The call lets go of the cut, so these are the only changes that can follow it directly.
  match each("Undo", "Redo", "Start over", "Make cut 4", "another tab") {
    "another tab" => {
      other = open_tab("/")
      for button in ["Make cut 4", "Undo"] { other.click(button) }
    }
    button => {
      tab.click(button)
      tab.click(if button == "Undo" { "Redo" } else { "Undo" })
    }
  }

  expect tab.value("Day") == "0" and marks_shown(tab) == ["100% alike"]
  tab.type("Day", "10")
  wait(4s)
  expect tab.count(css(".verdict")) == 0 and saved_progress(tab).best_in("old-faithful") == 0
}

test "turning and sizing the next cut doesn't withdraw the pumpkin" {
  tab = open_quick_tab("/")
  click_at(tab, 0, 16)
  tab.click("Call the judge")
  for (time, key) in [(1s, "e"), (2s, "w")] {
    wait(time)
    tab.press(key)
  }

  wait(1s)
  expect tab.texts(css(".reading")) == ["5°", "6"]
  expect tab.texts(css(".verdict li")) == ["Day 10: 100%"]
}

test "a judge who was called to one round doesn't judge another" {
  tab = open_quick_tab("/")
  tab.click("Call the judge")
  wait(1s)
  tab.click("Round 2: Forty Winks")
  tab.type("Day", "10")
  wait(5s)
  expect tab.count(css(".verdict")) == 0
}

test "pausing, or leaving the round, withdraws the pumpkin" {
  tab = open_quick_tab("/")
  click_at(tab, 0, 16)
  tab.click("Call the judge")
  wait(1s)
  tab.click(each("Pause", "Round 2: Forty Winks"))
  wait(5s)
  expect tab.count(css(".verdict")) == 0 and tab.count(css(".won")) == 0
}

test "the judge can be called again straight after a pause" {
  tab = open_quick_tab("/")
  click_at(tab, 0, 16)
  tab.click("Call the judge")
  wait(1s)
  tab.click("Pause")
  expect call_the_judge(tab) == "Blue ribbon"
}

test "however and whenever the pumpkin is withdrawn, the judge is gone at once, and for good" {
  set_time_limit(120s)
  tab = open_quick_tab("/")

  // The days take 2.8 seconds to pass, and the judge then looks for 0.7 more.
  time = each(1s, 3s)
  for way in ["key", "slider", "pumpkin", "Triangle", "Round 2: Forty Winks"] {
    tab.click("Call the judge")
    wait(time)
    expect tab.is_visible("The judge is on the way…")
    match way {
      "key" => tab.press("a")
      "slider" => tab.type("Day", "2")
      "pumpkin" => click_at(tab, 0, 16)
      button => tab.click(button)
    }

    tab.type("Day", "10")
    expect not tab.is_visible("The judge is on the way…")
    wait(1s)
    expect tab.count(css(".verdict")) == 0
  }
}
