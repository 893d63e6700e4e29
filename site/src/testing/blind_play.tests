// Plays a blind round, and reads back its shelf and its card.
import test_tabs { BrowserTab, css }
import ./playing { call_the_judge, make_face }

// Enters each face in turn, and returns the verdicts.
pub fn enter_faces(tab: BrowserTab, smiles: [Int]) -> List<Text> {
  var verdicts = List<Text>()
  for smile in smiles {
    make_face(tab, smile)
    heading = call_the_judge(tab)
    verdicts.push("{tab.texts(css(".verdict b")).join("")} {heading}")
    tab.press("escape")
  }

  verdicts
}

// The marks on the shelf, and how many pumpkins the page says are left.
pub fn expect_shelf(tab: BrowserTab, marks: [Text], left: Int) {
  expect tab.texts(css(".shelf button")) == marks
  expect tab.texts(css("#pumpkins-left")) == ["{left.with_noun("pumpkin", "pumpkins")} left"]
}

// Which pumpkin the card names, and its mark.
pub fn card_caption(tab: BrowserTab) -> Text { tab.texts(css(".whose, .mark")).join(": ") }
