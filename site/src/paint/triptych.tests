// The files that the browser really paints and downloads.
import test_tabs { BrowserTab, css, open_tab, wait }
import ../helpers { carve, click_at, is_orange, make_face, ribbon_shown }
import ../rules/contest { rounds }

with test_tabs

// Every press here has to give one file, and leave the page and what's stored as they were.
fn saved_png(tab: BrowserTab) -> List<u8> {
  (count, shown, stored) = (tab.downloads().size, tab.screen(), all_stored(tab))
  tab.click("Save a picture")
  files = tab.downloads()
  expect files.size == count + 1 and files[count].name == "carve-for-next-week.png"
  expect tab.screen() == shown and all_stored(tab) == stored
  png = files[count].body
  expect png[1..4] == "PNG".bytes and png.be32(16) == 1800
  png
}

fn all_stored(tab: BrowserTab) -> List<Text?> {
  tab.stored_keys(:local).map(key => tab.stored(:local, key))
}

fn round_one(smile: Int) -> BrowserTab {
  tab = open_tab("/")
  tab.set_frame_rate(2)
  click_at(tab, 0, smile)
  tab
}

test "one press saves one PNG, and leaves the day, the selected cut and the ribbon alone" {
  set_time_limit(120s)
  tab = round_one(16)
  _ = saved_png(tab)
  expect tab.texts(css("output")) == ["First night"] and ribbon_shown(tab) is none
  expect tab.attribute("Cut 3: smile", "aria-pressed") == "true"
}

test "saving is no step to undo, and the same cuts give the same file" {
  set_time_limit(120s)
  tab = round_one(20)
  first = saved_png(tab)
  make_face(tab, 19)
  second = saved_png(tab)
  expect second != first
  tab.click("Undo")
  expect saved_png(tab) == first
  tab.click("Redo")
  expect saved_png(tab) == second
}

test "the carving aids, the day and the screen don't change the picture" {
  set_time_limit(120s)
  tab = round_one(20)
  tab.click("Hint")
  expect tab.has_text(css(".advice"), "green outline")
  first = saved_png(tab)
  for (day, across, ratio) in [("10", 1280, 1.0), ("7", 390, 3.0)] {
    tab.resize(across, 800, pixel_ratio: ratio)
    tab.type("Day", day)
    wait(2s)
    expect saved_png(tab) == first and tab.value("Day") == day
  }

  tab.reload()
  expect tab.attribute("Cut 3: smile", "aria-pressed") == "false" and saved_png(tab) == first
}

test "a piece that's still tumbling isn't in the picture" {
  set_time_limit(120s)
  tab = open_tab("/?round=the-howl")
  tab.set_frame_rate(10)
  carve(tab, rounds[4].champion)
  wait(400ms)
  expect is_orange(tab, 6, 68)
  tumbling = saved_png(tab)
  expect is_orange(tab, 6, 68)
  wait(5s)
  expect not is_orange(tab, 6, 68) and saved_png(tab) == tumbling
}

test "saving while the judge is on the way gives the same picture, and the verdict still comes" {
  set_time_limit(120s)
  tab = round_one(16)
  before = saved_png(tab)
  tab.click("Call the judge")
  wait(1s)
  expect saved_png(tab) == before and tab.value("Day") == "3"
  wait(3s)
  expect tab.value("Day") == "10" and tab.texts(css(".verdict h2")) == ["Blue ribbon"]
}
