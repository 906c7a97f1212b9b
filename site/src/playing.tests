// Helpers for the page tests.
import test_tabs { BoundingBox, BrowserTab, css, open_blank_tab, wait }
import ./puzzle { Puzzle }
import ./solver
import ./wording

// Opens a ravine, such as "7" or "H7". `is_still` turns motion off, so that everything can be
// measured where it comes to rest. If there's anything to be `said`, the line is stopped first.
pub fn open_ravine(
  label: Str,
  said: [Str] = [],
  is_still: Bool = false,
  is_touch: Bool = false,
  screen: (Int, Int)? = none,
) -> BrowserTab {
  tab = open_blank_tab()
  if is_still { tab.set_reduced_motion(true) }
  if is_touch { tab.add_touch_screen() }
  if screen is some((width, height)) { tab.resize(width, height) }
  tab.visit("/?ravine={label}")
  if not said.is_empty() { tab.click("Stop") }
  for sentence in said { say(tab, sentence) }
  tab
}

pub fn ravine_name(tab: BrowserTab) -> Text { tab.texts(css(".wings h2")).join("|") }

pub fn in_spotlight(tab: BrowserTab) -> Text {
  tab.texts(css(".offer[aria-current] .words")).join("|")
}

pub fn nose(tab: BrowserTab) -> Text { tab.texts(css(".tag")).join("|") }

pub fn transcript(tab: BrowserTab) -> List<Text> { tab.texts(css(".script q")) }

pub fn verdicts(tab: BrowserTab) -> List<Text> { tab.texts(css(".script .verdict")) }

// The words under each star that the crossing has won.
pub fn awards(tab: BrowserTab) -> List<Text> { tab.texts(css(".awards .won")) }

pub fn stars_won(tab: BrowserTab) -> Int { tab.count(css(".awards .won")) }

// The things that match `selector`, leaving out any that's hidden or off the stage.
pub fn in_sight(tab: BrowserTab, selector: Str) -> List<BoundingBox> {
  boxes = tab.bounding_boxes(css(".stage, {selector}"))
  boxes[1..].filter(box => box.overlaps(boxes[0]))
}

// Winds the line to a card, says it, and lets him finish the sentence.
pub fn say(tab: BrowserTab, sentence: Str) {
  for _ in 0..tab.count(css(".offer")) {
    if in_spotlight(tab) == sentence { break }
    tab.click("Next card")
  }

  expect in_spotlight(tab) == sentence
  tab.click("Say it")
  wait(600ms)
}

// Says the fewest cards that span the gap.
pub fn cross(tab: BrowserTab, puzzle: Puzzle) {
  var now = puzzle
  for index in solver.shortest_route(puzzle) else panic("there's no way across") {
    say(tab, wording.sentence(now.cards[index]))
    now = now.after(index)
  }
}

// These are the first ravine's cards, in order. Its gap is 6 feet.
pub const lie_for_3 = "There are more crows than trees."
pub const truth_for_1 = "There are exactly 3 trees."
pub const lie_for_2 = "There are no sheep."
