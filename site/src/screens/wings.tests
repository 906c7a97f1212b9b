// Beside the stage, nothing is cut off, each remark can be read, and each × can be pressed.
import test_tabs { css, wait }
import ../playing { in_spotlight, lie_for_3, open_ravine, say, transcript }
import ./measuring { holds, promised_screens, window }

with test_tabs

test "the cricket's longest advice leaves room to read the first remark" {
  tab = open_ravine("1", is_still: true)
  tab.resize(900, 700)
  say(tab, lie_for_3)
  expect holds(tab.bounding_box(css(".script")), tab.bounding_box(css(".script li")))
}

// These have the longest advice and titles.
test "nothing beside the stage is cut off, and there is room to read any remark whole" {
  set_time_limit(120s)
  tab = open_ravine("{each(1, 5, 20, 408, Int.max_value() - 1)}", is_still: true)
  for key in ["space", "s", "space"] { tab.press(key) }
  for (width, height) in [(900, 700), (960, 600), (1024, 768), (1366, 650), (1920, 1080)] {
    tab.resize(width, height)
    (wings, script) = (tab.bounding_box(css(".wings")), tab.bounding_box(css(".script")))
    parts = tab.bounding_boxes(css(".wings > *, .wings h2, .cricket > *"))
    remarks = tab.bounding_boxes(css(".script li"))
    expect (width, parts.all(part => holds(wings, part))) == (width, true)
    expect (width, remarks.all(remark => remark.height <= script.height)) == (width, true)
  }
}

// Its second half's evidence quotes the whole of the joined remark before it.
test "there is room to read the longest joined remark whole, with its evidence" {
  tab = open_ravine("H17", is_still: true)
  say(tab, "My nose is longer than 9 feet, and I just mentioned the sheep ♪")
  say(tab, "There are more clouds than sheep, or I just mentioned my nose!")
  for (width, height) in [(900, 700), (960, 600), (1024, 600), (1366, 650), (1920, 1080)] {
    tab.resize(width, height)
    room = tab.bounding_box(css(".script")).height
    remarks = tab.bounding_boxes(css(".script li"))
    expect (width, remarks.count(remark => remark.height <= room)) == (width, 2)
  }
}

// These are the first six of H25's cards, in the order that they hang.
const six_remarks = [
  "There are more sheep than clouds.",
  "There are exactly 3 sheep, or I just mentioned my nose.",
  "My nose is an odd number of feet.",
  "I just mentioned the sheep ♪",
  "The number of sheep is odd, and my nose is longer than 3 feet ♪",
  "There are more sheep than crows.",
]

test "each × can be scrolled to and pressed, covers no word, and stays within the screen's sides" {
  set_time_limit(120s)
  screens = promised_screens[..] + [(280, 653)]
  (width, height) = screens[each(0..screens.size)]
  screen = window(width, height)
  tab = open_ravine(
    "H25",
    said: six_remarks,
    is_still: true,
    is_touch: each(false, true),
    screen: (width, height),
  )
  expect not tab.overflows_horizontally(css("html"))
  expect not tab.overflows_horizontally(css(".script"))
  for number in 1..=6 {
    tab.hover("Strike out remark {number}")
    button = tab.bounding_box("Strike out remark {number}")
    words = tab.bounding_boxes(css(".script li > :not(.strike)"))
    expect (number, holds(screen, button)) == (number, true)
    expect (number, holds(tab.bounding_box(css(".script")), button)) == (number, true)
    expect (number, words.count(box => box.overlaps(button))) == (number, 0)
    expect button.width >= 24.0 and button.height >= 24.0
  }
}

// As the transcript gets shorter, it or the page scrolls, which may bring any button under the
// pointer, even Start over.
test "a double click or tap on any × strikes out that remark, and does nothing else" {
  set_time_limit(180s)
  is_touch = each(false, true)
  screen = promised_screens[each(0..promised_screens.size)]
  tab = open_ravine("H25", said: six_remarks, is_still: true, is_touch: is_touch, screen: screen)
  (said, kept) = (transcript(tab), tab.stored(:local, "attempt/H25"))
  for place in 0..6 {
    tab.store(:local, "attempt/H25", kept)
    tab.reload()
    tab.hover("Strike out remark 6")
    tab.hover("Strike out remark {place + 1}")
    button = tab.bounding_box("Strike out remark {place + 1}")
    if is_touch {
      for _ in 0..2 {
        page = tab.bounding_box(css("body"))
        tab.finger_down(css("body"), button.x + 14.0 - page.x, button.y + 15.0 - page.y)
        tab.finger_up()
        wait(120ms)
      }
    } else {
      tab.double_click("Strike out remark {place + 1}")
    }

    expect (place, transcript(tab)) == (place, said[..place] + said[place + 1..])
    expect (place, in_spotlight(tab)) == (place, said[place])
  }
}
