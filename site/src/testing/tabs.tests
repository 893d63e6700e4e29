// Opens the page for a test.
//
// The page's clock is simulated, so a wait is free, but each frame in it is really painted. A test
// that waits for the days or the judge therefore opens a tab with few frames.
//
// A test that works out or paints many pumpkins also begins with `set_time_limit`, so that it
// passes on a slow machine. Stet only takes that line in the test's own block, so no helper can
// hold it.
import test_tabs { BrowserTab, css, open_blank_tab, open_tab }

// Two frames are enough to glide to any day, so the picture has caught up after a second.
pub fn skip_frames(tab: BrowserTab) { tab.set_frame_rate(2) }

pub fn open_quick_tab(address: Str, browser: Str = "tab") -> BrowserTab {
  tab = open_tab(address, browser: browser)
  skip_frames(tab)
  tab
}

// A piece falls for less than a second, so it takes more frames to catch one in the air.
pub fn open_tab_for_tumbling(address: Str) -> BrowserTab {
  tab = open_tab(address)
  tab.set_frame_rate(10)
  tab
}

pub fn open_touch_screen(address: Str, width: Int = 1280, height: Int = 800) -> BrowserTab {
  tab = open_blank_tab()
  tab.add_touch_screen()
  tab.resize(width, height)
  tab.visit(address)
  tab
}

// How far down the page has been scrolled.
pub fn scrolled(tab: BrowserTab) -> F64 { -tab.bounding_box(css(".page")).y }
