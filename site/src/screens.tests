// What has to be in sight, on screens of every size.
import test_tabs { BoundingBox, BrowserTab, css, open_blank_tab, wait }
import ./playing { cross, lie_for_3, open_ravine, say, transcript }
import ./road

with test_tabs

fn bottom(box: BoundingBox) -> F64 { box.y + box.height }

// This allows a pixel for rounding.
fn holds(outer: BoundingBox, inner: BoundingBox) -> Bool {
  outer.x - 1.0 <= inner.x
    and outer.y - 1.0 <= inner.y
    and inner.x + inner.width <= outer.x + outer.width + 1.0
    and bottom(inner) <= bottom(outer) + 1.0
}

test "the cricket's longest advice leaves room to read the first remark" {
  tab = open_ravine("1", is_still: true)
  tab.resize(900, 700)
  say(tab, lie_for_3)
  expect holds(tab.bounding_box(css(".script")), tab.bounding_box(css(".script li")))
}

// A test can't enlarge the browser's text, so the longest advice and titles stand in for that.
test "nothing beside the stage is cut off, and there is room to read any remark whole" {
  set_time_limit(120s)
  tab = open_ravine("{each(1, 5, 20, 408, Int.max_value() - 1)}", is_still: true)
  for key in ["space", "s", "space"] { tab.press(key) }
  for (width, height) in [(900, 700), (960, 600), (1024, 768), (1366, 650), (1920, 1080)] {
    tab.resize(width, height)
    (wings, script) = (tab.bounding_box(css(".wings")), tab.bounding_box(css(".script")))
    parts = tab.bounding_boxes(css(".wings > *, .wings h2, .cricket > *"))
    remarks = tab.bounding_boxes(css(".script li"))
    expect (width, parts.all(part => holds(wings, part))) == (width, true)
    expect (width, remarks.all(remark => remark.height <= script.height)) == (width, true)
  }
}

// Its second half's evidence quotes the whole of the joined remark before it.
test "there is room to read the longest joined remark whole, with its evidence" {
  tab = open_ravine("H17", is_still: true)
  say(tab, "My nose is longer than 9 feet, and I just mentioned the sheep ♪")
  say(tab, "There are more clouds than sheep, or I just mentioned my nose!")
  for (width, height) in [(900, 700), (960, 600), (1024, 600), (1366, 650), (1920, 1080)] {
    tab.resize(width, height)
    room = tab.bounding_box(css(".script")).height
    remarks = tab.bounding_boxes(css(".script li"))
    expect (width, remarks.count(remark => remark.height <= room)) == (width, 2)
  }
}

test "a large phone on its side shows the button that says a card" {
  tab = open_ravine("1", is_still: true)
  tab.resize(932, 430)
  expect bottom(tab.bounding_box("Say it")) <= 430.0
}

// Each is tried both ways up. The narrowest also stands in for a phone whose text is enlarged.
const phones = [(280, 653), (320, 568), (360, 740), (390, 844), (412, 915), (440, 956), (411, 1096)]

test "on any phone, the scene, the spotlight and its button fit on the screen together" {
  set_time_limit(120s)
  tab = open_ravine("20", is_still: true)
  for (short, long) in phones {
    for (width, height) in [(short, long), (long, short)] {
      tab.resize(width, height)
      needed = tab.bounding_boxes(css(".stage, .offer[aria-current], .say"))
      top = needed.map(box => box.y).min() else panic("nothing is shown")
      expect (width, needed.count(box => bottom(box) - top <= F64(height))) == (width, 3)
    }
  }
}

test "a narrow phone shows the length on each card" {
  tab = open_ravine("1", is_still: true)
  tab.resize(280, 653)
  expect tab.bounding_boxes(css(".mark")).all(mark => mark.x + mark.width <= 280.0)
}

test "on any phone, the longest joined cards can be read in full" {
  set_time_limit(120s)
  tab = open_ravine(each("H17", "H25"), is_still: true)
  for (short, long) in phones {
    for (width, height) in [(short, long), (long, short)] {
      tab.resize(width, height)
      expect (width, can_read_cards(tab, tab.bounding_box(css("body")))) == (width, true)
    }
  }
}

fn expect_no_spill(tab: BrowserTab) {
  for (short, long) in phones {
    for (width, height) in [(short, long), (long, short)] {
      tab.resize(width, height)
      parts = tab.bounding_boxes(css("button, h1, h2, dd, .mark, .awards li, .script li"))
      expect (width, parts.count(box => box.x < 0.0 or box.x + box.width > F64(width)))
        == (width, 0)
    }
  }
}

test "on any phone, nothing runs off the side, before the crossing or after it" {
  set_time_limit(120s)
  tab = open_ravine("20", is_still: true)
  expect_no_spill(tab)
  cross(tab, road.level_of(:numbered(20)).ravine.puzzle)
  expect_no_spill(tab)
}

test "on a small phone, the longest line can be stopped without scrolling" {
  tab = open_ravine("20", is_still: true)
  tab.resize(375, 667)
  expect bottom(tab.bounding_box("Stop")) <= 667.0
}

const promised_screens = [(375, 667), (844, 390), (900, 700), (960, 600), (1024, 600)]

// Each card is on the line and apart from the others, with its words and its mark apart inside it.
fn can_read_cards(tab: BrowserTab, screen: BoundingBox) -> Bool {
  (line, cards) = (tab.bounding_box(css(".line")), tab.bounding_boxes(css(".offer")))
  (words, marks) = (tab.bounding_boxes(css(".words")), tab.bounding_boxes(css(".mark")))
  for i, card in cards {
    is_whole = holds(screen, card) and holds(line, card)
    is_clear = cards.count(other => other.overlaps(card)) == 1 and not words[i].overlaps(marks[i])
    if not (is_whole and is_clear and holds(card, words[i]) and holds(card, marks[i])) {
      return false
    }
  }

  not tab.overflows_horizontally(css(".words"))
}

// The road's ravines differ in layout only by their titles, and the last has the longest number.
test "every ravine opens with its scene, its cards, Say it, Stop and Take back on the screen" {
  set_time_limit(120s)
  (width, height) = promised_screens[each(0..promised_screens.size)]
  screen = BoundingBox { x: 0.0, y: 0.0, width: F64(width), height: F64(height) }
  tab = open_blank_tab()
  tab.add_touch_screen()  // This makes the buttons larger.
  tab.set_reduced_motion(true)
  tab.resize(width, height)
  numbered = List.filled_by(21, i => "{i + 1}") + ["{Int.max_value() - 1}"]
  labels = each(numbered, List.filled_by(30, i => "H{i + 1}"))
  for label in labels {
    tab.visit("/?ravine={label}")
    needed = tab.bounding_boxes(css(".stage, .offer[aria-current], .say, .stop, .take-back"))
    expect (width, label, needed.count(box => holds(screen, box))) == (width, label, 5)
    expect (width, label, can_read_cards(tab, screen)) == (width, label, true)
  }
}

test "a hint doesn't move Say it, though it's shorter than the cricket's welcome" {
  tab = open_ravine("1", is_still: true)
  tab.resize(900, 700)
  before = tab.bounding_box("Say it")
  tab.press("c")
  expect tab.bounding_box("Say it") == before
}

// The page's height is compared too, since a page that's scrolled to its end moves as it shrinks.
test "nothing that the cricket says moves the buttons, on any screen" {
  set_time_limit(120s)
  screens = promised_screens[..] + [(280, 653), (1280, 800)]
  (width, height) = screens[each(0..screens.size)]
  tab = open_ravine("1", is_still: true)
  tab.resize(width, height)
  (buttons, page) = (css(".say, .stop, .take-back"), css("body"))
  for label in ["1", "20", "H25"] {
    tab.visit("/?ravine={label}")
    at_first = tab.bounding_boxes(buttons)
    [stop, say_it, take_back] = at_first else panic("a button is missing")
    expect bottom(stop) <= F64(height) and bottom(say_it) <= F64(height)
    if promised_screens.has((width, height)) { expect bottom(take_back) <= F64(height) }

    // He's asked at the start, at a dead end, and when the cards have run out.
    tab.press("s")
    for keys in ["", "right space right space", "right space ".repeat(5)] {
      for key in keys.words() { tab.press(key.utf8_lossy()) }
      page_before = tab.bounding_box(page)
      expect (label, tab.bounding_boxes(buttons)) == (label, at_first)
      tab.press("c")
      expect (label, tab.bounding_boxes(buttons)) == (label, at_first)
      expect (label, tab.bounding_box(page)) == (label, page_before)
    }

    expect tab.has_text(css(".cricket"), "There’s no way across") and tab.is_disabled("Say it")
  }
}

test "the notice of a bad link is in sight, and neither covers nor moves anything" {
  set_time_limit(120s)
  tab = open_ravine("1", is_still: true)
  for (width, height) in promised_screens[..] + [(280, 653)] {
    tab.resize(width, height)
    tab.visit("/?ravine=")
    (notice, header) = (tab.bounding_box(css(".notice")), tab.bounding_box(css("header")))
    others = css("header button, main, .say, .stop")
    before = tab.bounding_boxes(others)
    expect (width, header.y, holds(header, notice)) == (width, 0.0, true)
    expect (width, before.count(box => box.overlaps(notice))) == (width, 0)
    tab.press("right")
    expect (width, tab.bounding_boxes(others)) == (width, before)
  }
}

// These are the first six of H25's cards, in the order that they hang.
const six_remarks = [
  "There are more sheep than clouds.",
  "There are exactly 3 sheep, or I just mentioned my nose.",
  "My nose is an odd number of feet.",
  "I just mentioned the sheep ♪",
  "The number of sheep is odd, and my nose is longer than 3 feet ♪",
  "There are more sheep than crows.",
]

test "each × can be scrolled to and pressed, covers no word, and stays within the screen's sides" {
  set_time_limit(120s)
  screens = promised_screens[..] + [(280, 653)]
  (width, height) = screens[each(0..screens.size)]
  screen = BoundingBox { x: 0.0, y: 0.0, width: F64(width), height: F64(height) }
  tab = open_ravine(
    "H25",
    said: six_remarks,
    is_still: true,
    is_touch: each(false, true),
    screen: (width, height),
  )
  expect not tab.overflows_horizontally(css("html"))
  expect not tab.overflows_horizontally(css(".script"))
  for number in 1..=6 {
    tab.hover("Strike out remark {number}")
    button = tab.bounding_box("Strike out remark {number}")
    words = tab.bounding_boxes(css(".script li > :not(.strike)"))
    expect (number, holds(screen, button)) == (number, true)
    expect (number, holds(tab.bounding_box(css(".script")), button)) == (number, true)
    expect (number, words.count(box => box.overlaps(button))) == (number, 0)
    expect button.width >= 24.0 and button.height >= 24.0
  }
}

// As the transcript gets shorter, it or the page scrolls, which may bring any button under the
// pointer, even Start over.
test "a double click or tap on any × strikes out that remark, and does nothing else" {
  set_time_limit(180s)
  is_touch = each(false, true)
  screen = promised_screens[each(0..promised_screens.size)]
  tab = open_ravine("H25", said: six_remarks, is_still: true, is_touch: is_touch, screen: screen)
  (said, kept) = (transcript(tab), tab.stored(:local, "attempt/H25"))
  for place in 0..6 {
    tab.store(:local, "attempt/H25", kept)
    tab.reload()
    tab.hover("Strike out remark 6")
    tab.hover("Strike out remark {place + 1}")
    button = tab.bounding_box("Strike out remark {place + 1}")
    if is_touch {
      for _ in 0..2 {
        page = tab.bounding_box(css("body"))
        tab.finger_down(css("body"), button.x + 14.0 - page.x, button.y + 15.0 - page.y)
        tab.finger_up()
        wait(120ms)
      }
    } else {
      tab.double_click("Strike out remark {place + 1}")
    }

    expect (place, transcript(tab)) == (place, said[..place] + said[place + 1..])
    expect (place, playing.in_spotlight(tab)) == (place, said[place])
  }
}

// Such as half of a phone's split screen.
test "in a small, wide window, the first ravine can be read and crossed" {
  set_time_limit(120s)
  (width, height) = each((412, 375), (360, 320))
  tab = open_ravine("1", is_still: true)
  tab.resize(width, height)
  expect can_read_cards(tab, tab.bounding_box(css("body")))
  expect not tab.overflows_horizontally(css("html"))
  for sentence in [lie_for_3, playing.lie_for_2] { say(tab, sentence) }
  expect not tab.overflows_horizontally(css("html"))
  tab.click("Next ravine")
  expect tab.address() == "/?ravine=2"
}

test "in a small, wide window, the longest cards can be read" {
  set_time_limit(120s)
  (label, windows) = each(
    ("18", List.filled(1, (480, 320))),
    ("H25", [(280, 280), (300, 280), (412, 375), (500, 400)]),
  )
  tab = open_ravine(label, is_still: true)
  for (width, height) in windows {
    tab.resize(width, height)
    expect (width, can_read_cards(tab, tab.bounding_box(css("body")))) == (width, true)
    expect (width, tab.overflows_horizontally(css("html"))) == (width, false)
  }
}
