// Which round an address opens.
import test_tabs { css, open_blank_tab, open_tab }
import ../testing/carvings { face_code }
import ../testing/playing { expect_openings }

with test_tabs

test "a round that doesn't exist, or saved text that's damaged, gives the first round" {
  tab = open_blank_tab()
  tab.store(:local, "progress", `{"carvings":{"old-faithful":[{"cutter":"smile","size":900}]}}`)
  tab.visit("/?round=nonsense")
  expect tab.texts(css(".round h2")) == ["Old Faithful"]
  expect_openings(tab, 2)
}

const damaged = "That dare's link is damaged, so here's the contest instead."

test "a damaged dare says so, and opens the first round" {
  tab = open_tab(each("/?dare=0208005025", "/?blind-dare=0208005025"))
  expect tab.is_visible(damaged)
  expect tab.texts(css(".round h2")) == ["Old Faithful"]
}

test "a dare comes before a round in the same address, unless the dare is damaged" {
  tab = open_tab("/?round=the-howl&dare={face_code}")
  expect tab.texts(css(".round h2")) == ["A Friend's Dare"] and not tab.is_visible(damaged)
  tab.visit("/?round=the-howl&dare=zz")
  expect tab.texts(css(".round h2")) == ["The Howl"] and tab.is_visible(damaged)
}

test "a blind round whose number isn't from 1 to 100 gets a warning, and opens round 1" {
  warning = "The blind rounds go from 1 to 100, so here's the contest instead."
  tab = open_tab("/?round=blind-100")
  expect not tab.is_visible(warning)
  tab.visit("/?round=blind-{each("0", "101", "-1", "1.5", "seven", "")}")
  expect tab.is_visible(warning) and tab.texts(css(".round h2")) == ["Old Faithful"]
}
