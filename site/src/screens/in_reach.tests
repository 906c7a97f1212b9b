// The scene, the spotlight and the buttons are on the screen, and nothing moves the buttons.
import test_tabs { css }
import ../playing { open_ravine }
import ./measuring { bottom, can_read_cards, holds, phones, promised_screens, window }

with test_tabs

// The road's ravines differ in layout only by their titles, and the last has the longest number.
test "every ravine opens with its scene, its cards, Say it, Stop and Take back on the screen" {
  set_time_limit(120s)
  (width, height) = promised_screens[each(0..promised_screens.size)]
  screen = window(width, height)

  // A touch screen makes the buttons larger.
  tab = open_ravine("1", is_still: true, is_touch: true, screen: (width, height))
  numbered = List.filled_by(21, i => "{i + 1}") + ["{Int.max_value() - 1}"]
  labels = each(numbered, List.filled_by(30, i => "H{i + 1}"))
  for label in labels {
    tab.visit("/?ravine={label}")
    needed = tab.bounding_boxes(css(".stage, .offer[aria-current], .say, .stop, .take-back"))
    expect (width, label, needed.count(box => holds(screen, box))) == (width, label, 5)
    expect (width, label, can_read_cards(tab, screen)) == (width, label, true)
  }
}

test "on any phone, the scene, the spotlight and its button fit on the screen together" {
  set_time_limit(120s)
  tab = open_ravine("20", is_still: true)
  for (width, height) in phones {
    tab.resize(width, height)
    needed = tab.bounding_boxes(css(".stage, .offer[aria-current], .say"))
    top = needed.map(box => box.y).min() else panic("nothing is shown")
    expect (width, needed.count(box => bottom(box) - top <= F64(height))) == (width, 3)
  }
}

test "a large phone on its side shows the button that says a card" {
  tab = open_ravine("1", is_still: true)
  tab.resize(932, 430)
  expect bottom(tab.bounding_box("Say it")) <= 430.0
}

// The page's height is compared too, since a page that's scrolled to its end moves as it shrinks.
test "nothing that the cricket says moves the buttons, on any screen" {
  set_time_limit(120s)
  screens = promised_screens[..] + [(280, 653), (1280, 800)]
  (width, height) = screens[each(0..screens.size)]
  tab = open_ravine("1", is_still: true)
  tab.resize(width, height)
  (buttons, page) = (css(".say, .stop, .take-back"), css("body"))
  for label in ["1", "20", "H25"] {
    tab.visit("/?ravine={label}")
    at_first = tab.bounding_boxes(buttons)
    [stop, say_it, take_back] = at_first else panic("a button is missing")
    expect bottom(stop) <= F64(height) and bottom(say_it) <= F64(height)
    if promised_screens.has((width, height)) { expect bottom(take_back) <= F64(height) }

    // He's asked while the line rolls.
    tab.press("c")
    expect (label, tab.bounding_boxes(buttons)) == (label, at_first)
    tab.reload()

    // With it stopped, he's asked at the start, at a dead end, and when the cards have run out.
    tab.press("s")
    for keys in ["", "right space right space", "right space ".repeat(5)] {
      for key in keys.words() { tab.press(key.utf8_lossy()) }
      page_before = tab.bounding_box(page)
      expect (label, tab.bounding_boxes(buttons)) == (label, at_first)
      tab.press("c")
      expect (label, tab.bounding_boxes(buttons)) == (label, at_first)
      expect (label, tab.bounding_box(page)) == (label, page_before)
    }

    expect tab.has_text(css(".cricket"), "There’s no way across") and tab.is_disabled("Say it")
  }
}

test "the notice of a bad link is in sight, and neither covers nor moves anything" {
  set_time_limit(120s)
  tab = open_ravine("1", is_still: true)
  for (width, height) in promised_screens[..] + [(280, 653)] {
    tab.resize(width, height)
    tab.visit("/?ravine=")
    (notice, header) = (tab.bounding_box(css(".notice")), tab.bounding_box(css("header")))
    others = css("header button, main, .say, .stop")
    before = tab.bounding_boxes(others)
    expect (width, header.y, holds(header, notice)) == (width, 0.0, true)
    expect (width, before.count(box => box.overlaps(notice))) == (width, 0)
    tab.press("right")
    expect (width, tab.bounding_boxes(others)) == (width, before)
  }
}
