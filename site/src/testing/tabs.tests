// Opens the page for a test.
import test_tabs { BrowserTab, css, open_blank_tab, open_tab }

pub fn open_quick_tab(address: Str, browser: Str = "tab") -> BrowserTab {
  tab = open_tab(address, browser: browser)
  tab.set_frame_rate(1)
  tab
}

pub fn open_touch_screen(address: Str, width: Int, height: Int) -> BrowserTab {
  tab = open_blank_tab()
  tab.add_touch_screen()
  tab.resize(width, height)
  tab.visit(address)
  tab
}

// How far down the page has been scrolled.
pub fn scrolled(tab: BrowserTab) -> F64 { -tab.bounding_box(css(".page")).y }
