// What the judge says, and where that leads.
import test_tabs { css }
import ../rules/contest { rounds }
import ../rules/cutters { Cut }
import ../testing/playing { call_the_judge, carve, marks_shown }
import ../testing/pointer { click_at, drag }
import ../testing/tabs { open_quick_tab }

with test_tabs

test "a perfect carving wins the blue ribbon on day 10, and leads to the next round" {
  tab = open_quick_tab("/")
  click_at(tab, 0, 16)
  expect tab.texts(css(".goal.reached")) == ["60", "75", "88"]
  expect call_the_judge(tab) == "Blue ribbon"
  expect tab.value("Day") == "10" and tab.texts(css(".verdict li")) == ["Day 10: 100%"]
  tab.click("Next round")
  expect tab.texts(css(".round h2")) == ["Forty Winks"] and tab.is_disabled("Call the judge")
  expect tab.count(css(".pinned")) == 0
  tab.reload()
  expect tab.is_visible("Round 1: Old Faithful, blue ribbon")
}

test "a worse try wins nothing, and doesn't take a ribbon away" {
  tab = open_quick_tab("/")
  click_at(tab, 1, 17)
  expect tab.texts(css(".goal.reached")) == ["60", "75"]
  expect call_the_judge(tab) == "Red ribbon"
  expect tab.is_visible("The blue ribbon takes 88% on every portrait.")
  tab.click("Keep carving")
  drag(tab, (1, 17), (1, 36))
  expect call_the_judge(tab) == "No ribbon this time" and not tab.is_visible("Next round")
  tab.press("escape")
  expect tab.name_of(css(".pinned svg")) == "Red ribbon"
}

test "with two portraits, the worse one decides" {
  tab = open_quick_tab("/?round=fair-weather-friend")
  champion = rounds[3].champion

  // Each wedge covers 397 square grains, and the grin 1,100, so the eyes are 41.9% of the face.
  carve(tab, champion[..2])
  expect marks_shown(tab)[0] is "41% alike" | "42% alike"

  carve(tab, [champion[2].moved_to(0, 39)])
  expect marks_shown(tab) == ["75% alike", "58% alike"]
  expect tab.attribute(css(".filled"), "style") == "width: 58%;"
  expect call_the_judge(tab) == "No ribbon this time"
  expect tab.texts(css(".verdict li")) == ["First night: 75%", "Day 10: 58%"]
  expect tab.count(css(".won")) == 0
}

test "a round that's judged on day 4 gets that day's mark" {
  tab = open_quick_tab("/?round=sweet-tooth")
  carve(tab, rounds[5].champion.map(cut => cut.moved_to(cut.x + 2, cut.y + 1)))
  expect call_the_judge(tab) == "Yellow ribbon"
  expect tab.texts(css(".verdict li")) == ["Day 4: 75%", "Day 10: 70%"]
  tab.click("Keep carving")
  expect tab.name_of(css(".won")) == "Round 6: Sweet Tooth, yellow ribbon"
}

test "winning round 8 leads to the player's own patch, in place of a next round" {
  set_time_limit(120s)
  tab = open_quick_tab("/?round=two-faced")
  carve(tab, [
    Cut { cutter: :slot, x: -32, y: 28, turn: 2, size: 7 },
    Cut { cutter: :slot, x: 32, y: 28, turn: -2, size: 7 },
    Cut { cutter: :triangle, x: -26, y: -16, turn: 20 },
    Cut { cutter: :triangle, x: 26, y: -16, turn: -20 },
  ])
  expect call_the_judge(tab) == "Blue ribbon"
  expect tab.texts(css(".verdict li")) == ["First night: 92%", "Day 10: 100%"]
  expect tab.texts(css(".remark")) == ["“The very image. It has rotted beautifully.”"]
  expect tab.texts(css(".verdict footer button")) == ["Keep carving", "Carve your own"]
  tab.click(css(".verdict button", text: "Carve your own"))
  expect tab.texts(css(".round h2")) == ["Your Own Patch"] and tab.count(css(".verdict")) == 0
}

test "going Back closes the verdict" {
  tab = open_quick_tab("/?round=forty-winks")
  tab.click("Round 1: Old Faithful")
  _ = call_the_judge(tab)
  tab.back()
  expect tab.count(css(".verdict")) == 0
}
