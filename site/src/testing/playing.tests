// Plays a round as a person would, and reads back what the page says and saves.
import test_tabs { BrowserTab, css, wait }
import ../rules/contest { rounds }
import ../rules/cutters { Cut }
import ../rules/dare { code_for }
import ../rules/progress { Progress }
import ../rules/round { Round }
import ./carvings { face_at }
import ./pointer { drag }

// Stamps each cut away from the others, and then drags it into place.
pub fn carve(tab: BrowserTab, cuts: [Cut]) {
  for cut in cuts {
    tab.click(cut.cutter.label)
    tab.type("Turn", "{cut.turn}")
    tab.type("Size", "{cut.size}")
    drag(tab, (0, -50), (cut.x, cut.y))
  }
}

// Carves the face with its smile at this height, or moves the smile there.
pub fn make_face(tab: BrowserTab, smile: Int) {
  if tab.is_visible("Cut 3: smile") {
    tab.click("Cut 3: smile")
    words = tab.attribute("Cut 3: smile", "title") else panic("no place")
    drag(tab, (0, words.cut(' ').0.to_int() else panic("not a face")), (0, smile))
  } else {
    carve(tab, face_at(smile))
  }
}

// Goes to the last day, and waits for the picture to get there.
pub fn let_it_sag(tab: BrowserTab) {
  tab.click(css(".portrait .day", text: "Day 10"))
  wait(2s)
}

// Returns the verdict's heading.
pub fn call_the_judge(tab: BrowserTab) -> Text {
  tab.click("Call the judge")
  wait(4s)
  tab.texts(css(".verdict h2")).join("")
}

pub fn marks_shown(tab: BrowserTab) -> List<Text> { tab.texts(css(".mark")) }

pub fn ribbon_shown(tab: BrowserTab) -> Text? {
  if tab.count(css(".pinned")) == 0 { none } else { tab.name_of(css(".pinned svg")) }
}

pub fn expect_openings(tab: BrowserTab, count: Int) {
  expect tab.name_of(css("#stage")) == "Your pumpkin, with {count.with_noun("opening", "openings")}"
}

// In "Carve your own", the dare's link gives the cuts exactly.
pub fn expect_cuts(tab: BrowserTab, cuts: [Cut]) {
  expect tab.is_visible("Cuts: {cuts.size} of 12")
  if not cuts.is_empty() {
    expect tab.value("The dare's link").ends_with("={code_for(cuts)}")
  }
}

pub fn saved_progress(tab: BrowserTab) -> Progress {
  text = tab.stored(:local, "progress") else return Progress()
  Progress.from_text(text) else panic("the page saved something that it can't read")
}

// What Turn and Size read.
pub fn readings(tab: BrowserTab) -> List<Text> { tab.texts(css(".reading")) }

// The cuts that are saved for a round, which is round 1 unless another is given.
pub fn saved_cuts(tab: BrowserTab, round: Round = rounds[0]) -> List<Cut> {
  saved_progress(tab).cuts_for(round)
}
