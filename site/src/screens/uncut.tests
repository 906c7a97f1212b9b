// No card is cut off, and nothing runs off the side, in the windows where that is hardest.
import test_tabs { BrowserTab, css, open_tab }
import ../playing { cross, lie_for_2, lie_for_3, open_ravine, say }
import ../road
import ./measuring { can_read_cards, phones }

with test_tabs

test "the longest line of cards fits on every size of screen" {
  tab = open_tab("/?ravine=20")
  for (width, height) in [(320, 640), (390, 800), (844, 390), (900, 700), (1920, 1080)] {
    tab.resize(width, height)
    expect not tab.overflows_horizontally(css("html"))
    expect tab.bounding_boxes(css(".offer"))
      .all(box => box.x >= 0.0 and box.x + box.width <= F64(width))
  }
}

test "a narrow phone shows the length on each card" {
  tab = open_ravine("1", is_still: true)
  tab.resize(280, 653)
  expect tab.bounding_boxes(css(".mark")).all(mark => mark.x + mark.width <= 280.0)
}

test "on any phone, the longest joined cards can be read in full" {
  set_time_limit(120s)
  tab = open_ravine(each("H17", "H25"), is_still: true)
  for (width, height) in phones {
    tab.resize(width, height)
    expect (width, can_read_cards(tab, tab.bounding_box(css("body")))) == (width, true)
  }
}

fn expect_no_spill(tab: BrowserTab) {
  for (width, height) in phones {
    tab.resize(width, height)
    parts = tab.bounding_boxes(css("button, h1, h2, dd, .mark, .awards li, .script li"))
    expect (width, parts.count(box => box.x < 0.0 or box.x + box.width > F64(width))) == (width, 0)
  }
}

test "on any phone, nothing runs off the side, before the crossing or after it" {
  set_time_limit(120s)
  tab = open_ravine("20", is_still: true)
  expect_no_spill(tab)
  cross(tab, road.level_of(:numbered(20)).ravine.puzzle)
  expect_no_spill(tab)
}

// Such as half of a phone's split screen.
test "in a small, wide window, the first ravine can be read and crossed" {
  set_time_limit(120s)
  (width, height) = each((412, 375), (360, 320))
  tab = open_ravine("1", is_still: true)
  tab.resize(width, height)
  expect can_read_cards(tab, tab.bounding_box(css("body")))
  expect not tab.overflows_horizontally(css("html"))
  for sentence in [lie_for_3, lie_for_2] { say(tab, sentence) }
  expect not tab.overflows_horizontally(css("html"))
  tab.click("Next ravine")
  expect tab.address() == "/?ravine=2"
}

test "in a small, wide window, the longest cards can be read" {
  set_time_limit(120s)
  (label, windows) = each(
    ("18", List.filled(1, (480, 320))),
    ("H25", [(280, 280), (300, 280), (412, 375), (500, 400)]),
  )
  tab = open_ravine(label, is_still: true)
  for (width, height) in windows {
    tab.resize(width, height)
    expect (width, can_read_cards(tab, tab.bounding_box(css("body")))) == (width, true)
    expect (width, tab.overflows_horizontally(css("html"))) == (width, false)
  }
}
