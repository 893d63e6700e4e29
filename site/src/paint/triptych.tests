// The files that the browser really paints and downloads.
import test_tabs { BrowserTab, css, open_tab, wait }
import ../rules/contest { rounds }
import ../rules/cutters { Cut }
import ../rules/dare { code_for }
import ../rules/geometry { Point, depth_inside }
import ../rules/pumpkin { Pumpkin }
import ../testing/bitmap { Bitmap }
import ../testing/carvings { face_at, face_dare, twelve_circles }
import ../testing/pixels { is_orange }
import ../testing/playing { carve, make_face, ribbon_shown }
import ../testing/pointer { click_at }
import ../testing/tabs { open_quick_tab, open_tab_for_tumbling }

with test_tabs

// Every press here has to give one file, and leave the page and what's stored as they were.
fn saved_png(tab: BrowserTab) -> List<u8> {
  (count, shown, stored) = (tab.downloads().size, tab.screen(), all_stored(tab))
  tab.click("Save a picture")

  // The browser encodes in real time, which a click doesn't wait out. The page's clock stays still.
  while tab.downloads().size == count and tab.screen() == shown { wait(0s) }
  files = tab.downloads()
  expect files.size == count + 1 and files[count].name == "carve-for-next-week.png"
  expect tab.screen() == shown and all_stored(tab) == stored
  png = files[count].body
  expect png[1..4] == "PNG".bytes and png.be32(16) == 1800
  png
}

fn all_stored(tab: BrowserTab) -> List<Text?> {
  tab.stored_keys(:local).map(key => tab.stored(:local, key))
}

fn round_one(smile: Int) -> BrowserTab {
  tab = open_quick_tab("/")
  click_at(tab, 0, smile)
  tab
}

test "one press saves one PNG, and leaves the day, the selected cut and the ribbon alone" {
  set_time_limit(120s)
  tab = round_one(16)
  _ = saved_png(tab)
  expect tab.texts(css("output")) == ["First night"] and ribbon_shown(tab) is none
  expect tab.attribute("Cut 3: smile", "aria-pressed") == "true"
}

test "saving a picture is no step to undo, and the same cuts give the same file" {
  set_time_limit(120s)
  tab = round_one(20)
  first = saved_png(tab)
  make_face(tab, 19)
  second = saved_png(tab)
  expect second != first
  tab.click("Undo")
  expect saved_png(tab) == first
  tab.click("Redo")
  expect saved_png(tab) == second
}

test "the carving aids, the day and the screen don't change the picture" {
  set_time_limit(120s)
  tab = round_one(20)
  tab.click("Hint")
  expect tab.has_text(css(".advice"), "green outline")
  first = saved_png(tab)
  for (day, across, ratio) in [("10", 1280, 1.0), ("7", 390, 3.0)] {
    tab.resize(across, 800, pixel_ratio: ratio)
    tab.type("Day", day)
    wait(2s)
    expect saved_png(tab) == first and tab.value("Day") == day
  }

  tab.reload()
  expect tab.attribute("Cut 3: smile", "aria-pressed") == "false" and saved_png(tab) == first
}

test "a piece that's still tumbling isn't in the picture" {
  set_time_limit(120s)
  tab = open_tab_for_tumbling("/?round=the-howl")
  carve(tab, rounds[4].champion)
  wait(400ms)
  expect is_orange(tab, 6, 68)
  tumbling = saved_png(tab)
  expect is_orange(tab, 6, 68)
  wait(5s)
  expect not is_orange(tab, 6, 68) and saved_png(tab) == tumbling
}

test "saving while the judge is on the way gives the same picture, and the verdict still comes" {
  set_time_limit(120s)
  tab = round_one(16)
  before = saved_png(tab)
  tab.click("Call the judge")
  wait(1s)
  expect saved_png(tab) == before and tab.value("Day") == "3"
  wait(3s)
  expect tab.value("Day") == "10" and tab.texts(css(".verdict h2")) == ["Blue ribbon"]
}

fn picture_of(address: Str, cuts: [Cut]) -> Bitmap {
  tab = open_tab(address)
  carve(tab, cuts)
  Bitmap.from_png(saved_png(tab))
}

// Each third of the picture is 220 grains wide, and the pumpkin's middle is 110 across and 90 down.
fn color_in(picture: Bitmap, third: Int, x: Int, y: Int) -> (Int, Int, Int) {
  picture.color_at(600 * third + (x + 110) * 600 / 220, (y + 90) * 600 / 220)
}

fn is_lit_in(picture: Bitmap, third: Int, x: Int, y: Int) -> Bool {
  (red, green, _) = color_in(picture, third, x, y)
  red > 250 and green > 170
}

test "a picture's three faces are the game's for the first night, day 5 and day 10" {
  set_time_limit(120s)
  (address, cuts): (Text, List<Cut>) = each(
    ("/?round=the-charmer", rounds[2].champion),
    ("/?round=the-howl", rounds[4].champion),
    ("/?dare={code_for(twelve_circles)}", twelve_circles + [Cut { cutter: :circle, y: 17 }]),
  )
  picture = picture_of(address, cuts)
  for third, day in [0, 5, 10] {
    face = Pumpkin(cuts).face_on(day)
    for y in -60..80 by 3 {
      for x in -75..=75 by 3 {
        depths = face.map(outline => depth_inside(outline, Point { x: F64(x), y: F64(y) }))
        if depths.any(depth => depth.abs() < 1.0) { continue }
        expect is_lit_in(picture, third, x, y) == depths.any(depth => depth > 0.0)
      }
    }
  }
}

test "across a picture the mouth flattens and the moon waxes, whatever the round" {
  set_time_limit(120s)
  picture = Bitmap.from_png(saved_png(round_one(16)))
  steps = List.filled_by(60, step => step)
  mouths = [0, 1, 2].map(third => steps.count(y => is_lit_in(picture, third, 0, y)))
  moons = [0, 1, 2].map(third => steps.count(x => color_in(picture, third, 48 + x, -63).0 > 240))
  expect mouths[0] > mouths[1] > mouths[2] > 0 and 0 < moons[0] < moons[1] < moons[2]
  expect picture_of("/?round=own-patch", face_at(16)).rows[..590] == picture.rows[..590]
}

// The first and last of each run of trues, where a gap of up to `gap` doesn't end a run.
fn runs(flags: [Bool], gap: Int) -> List<(Int, Int)> {
  var found = List<(Int, Int)>()
  for at, is_set in flags {
    if not is_set { continue }
    if found.last() is some((_, last)) and at - last <= gap + 1 {
      found[found.size - 1].1 = at
    } else {
      found.push((at, at))
    }
  }

  found
}

// For each line of bright words below the pumpkins, which pixels of its rows have ink.
fn lines_of(picture: Bitmap) -> List<List<List<Bool>>> {
  ink = picture.rows[520..].map(row => row.chunks(4).map(pixel => pixel[0] > 200))
  runs(ink.map(row => row.has(true)), 0).map(((top, bottom)) => {
    expect bottom - top >= 25 and bottom < ink.size - 10
    ink[top..=bottom]
  })
}

// The left and right ends of each phrase in a line.
fn phrases_in(line: [List<Bool>]) -> List<(Int, Int)> {
  spans = runs(List.filled_by(line[0].size, x => line.any(row => row[x])), 60)
  expect spans.all(((left, right)) => left >= 30 and right < 1770)
  spans
}

// For each line, the middle of each phrase, to 100 pixels.
fn phrases(picture: Bitmap) -> List<List<Int>> {
  lines_of(picture)
    .map(line => phrases_in(line).map(((left, right)) => (left + right + 100) / 200 * 100))
}

test "a picture's words are large, bright, and clear of the edges and of each other" {
  set_time_limit(120s)
  cuts = rounds[7].champion[..1]
  expect phrases(picture_of("/?round=two-faced", cuts)) == [[300, 900, 1500], [900], [900], [900]]
  expect phrases(picture_of("/?round=own-patch", cuts)) == [[300, 900, 1500], [900], [900]]
}

// The font is the device's own, so the next two tests go by what holds in any font. The caption's
// exact words are read in state/camera.tests.

fn widths_in(line: [List<Bool>]) -> List<Int> {
  phrases_in(line).map(((left, right)) => right - left)
}

test "a picture's labels are First night, Day 5 and Day 10, from left to right" {
  set_time_limit(120s)
  labels = lines_of(Bitmap.from_png(saved_png(round_one(20))))[0]
  [first_night, day_5, day_10] = widths_in(labels) else panic("three labels")

  // Day 10 is one digit longer than Day 5, and First night is half as long again.
  expect 10 < day_10 - day_5 < 40 and 3 * first_night > 4 * day_10
}

fn last_line(picture: Bitmap) -> List<List<Bool>> {
  lines_of(picture).last() else panic("no words")
}

test "a picture's last line has the mark of its own cuts, as it goes from 55% to 64% to 100%" {
  set_time_limit(120s)
  tab = round_one(20)
  at_55 = last_line(Bitmap.from_png(saved_png(tab)))
  make_face(tab, 19)
  at_64 = last_line(Bitmap.from_png(saved_png(tab)))
  make_face(tab, 16)
  at_100 = last_line(Bitmap.from_png(saved_png(tab)))
  expect at_55 != at_64
  for line in [at_55, at_64] { expect widths_in(line)[0] + 10 < widths_in(at_100)[0] }

  // The same mark in a round of another name has the very same line.
  expect last_line(picture_of(face_dare, face_at(20))) == at_55
}
