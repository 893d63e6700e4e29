// Tests of the whole game. The others are beside the module that they're about.
import test_tabs
import ./testing/tabs { open_quick_tab }

with test_tabs

test "no run of clicks and keys breaks the page" {
  set_time_limit(120s)
  tab = open_quick_tab(each("/", "/?round=own-patch", "/?round=blind-100"))
  tab.run_random_steps(60)
}
