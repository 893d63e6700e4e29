// The files that the browser really paints and downloads.
import test_tabs { BrowserTab, css, open_tab }
import ../helpers { click_at, ribbon_shown }

with test_tabs

// Every press here has to give one file, and leave the page and what's stored as they were.
fn saved_png(tab: BrowserTab) -> List<u8> {
  (count, shown, stored) = (tab.downloads().size, tab.screen(), all_stored(tab))
  tab.click("Save a picture")
  files = tab.downloads()
  expect files.size == count + 1 and files[count].name == "carve-for-next-week.png"
  expect tab.screen() == shown and all_stored(tab) == stored
  png = files[count].body
  expect png[1..4] == "PNG".bytes and png.be32(16) == 1800
  png
}

fn all_stored(tab: BrowserTab) -> List<Text?> {
  tab.stored_keys(:local).map(key => tab.stored(:local, key))
}

fn round_one(smile: Int) -> BrowserTab {
  tab = open_tab("/")
  tab.set_frame_rate(2)
  click_at(tab, 0, smile)
  tab
}

test "one press saves one PNG, and leaves the day, the selected cut and the ribbon alone" {
  set_time_limit(120s)
  tab = round_one(16)
  _ = saved_png(tab)
  expect tab.texts(css("output")) == ["First night"] and ribbon_shown(tab) is none
  expect tab.attribute("Cut 3: smile", "aria-pressed") == "true"
}
