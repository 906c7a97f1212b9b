// Helpers for the page tests.
import test_tabs { BrowserTab, css, wait }

pub fn in_spotlight(tab: BrowserTab) -> Text {
  tab.texts(css(".offer[aria-current] .words")).join("|")
}

pub fn nose(tab: BrowserTab) -> Text { tab.texts(css(".tag")).join("|") }

// Winds the line to a card, says it, and lets him finish the sentence.
pub fn say(tab: BrowserTab, sentence: Str) {
  for _ in 0..tab.count(css(".offer")) {
    if in_spotlight(tab) == sentence { break }
    tab.click("Next card")
  }

  expect in_spotlight(tab) == sentence
  tab.click("Say it")
  wait(600ms)
}

// These are the first ravine's cards, in order. Its gap is 6 feet.
pub const lie_for_3 = "There are more crows than trees."
pub const truth_for_1 = "There are exactly 3 trees."
pub const lie_for_2 = "There are no sheep."
