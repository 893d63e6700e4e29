// Tests of the whole game. The others are beside the module that they're about.
import test_tabs
import ./testing/playing { call_the_judge, marks_shown }
import ./testing/tabs { open_quick_tab }

with test_tabs

test "the example in README.md wins round 1" {
  tab = open_quick_tab("/")
  expect tab.is_visible("Cuts: 2 of 4")
  tab.click("Make cut 3")
  expect marks_shown(tab) == ["34% alike"]
  for _ in 0..16 { tab.press("down") }
  expect marks_shown(tab) == ["100% alike"] and call_the_judge(tab) == "Blue ribbon"
}

test "no run of clicks and keys breaks the page" {
  set_time_limit(120s)
  tab = open_quick_tab(each("/", "/?round=own-patch", "/?round=blind-100"))
  tab.run_random_steps(60)
}
