import test_tabs { BoundingBox, BrowserTab, css, open_blank_tab }
import ../playing { say }

with test_tabs

// With motion turned off, everything can be measured where it comes to rest.
fn open_still(number: Int) -> BrowserTab {
  tab = open_blank_tab()
  tab.set_reduced_motion(true)
  tab.visit("/?ravine={number}")
  tab
}

fn middle(box: BoundingBox) -> F64 { box.x + box.width / 2.0 }

// The mark on the ruler that the tip of the nose is drawn over.
fn drawn_length(tab: BrowserTab) -> Int? {
  pole = tab.bounding_box(css(".pole rect"))
  marks = tab.bounding_boxes(css(".ruler circle"))
  1 + try marks.find_where(mark => (middle(mark) - pole.x - pole.width).abs() < 2.0)
}

test "the nose is drawn to the ruler's scale, and becomes a bridge that he crosses" {
  tab = open_still(7)
  expect drawn_length(tab) == 1 and tab.count(css(".ruler circle")) == 12
  say(tab, "My nose is an even number of feet.")
  expect drawn_length(tab) == 5
  say(tab, "There are exactly 2 clouds.")
  say(tab, "My nose is an odd number of feet.")
  expect drawn_length(tab) == 12

  bridge = tab.bounding_box(css(".pole rect"))
  far_edge = tab.bounding_box(css(".far-bank")).x
  expect (bridge.x + bridge.width - far_edge).abs() < 2.0
  expect tab.bounding_boxes(css(".ruler circle")).all(mark => mark.overlaps(bridge))
  expect tab.bounding_box(css(".puppet")).x > far_edge
}

test "five of a kind are all drawn, and apart from each other" {
  (number, thing) = each((10, ".crow"), (4, ".tree"), (7, ".sheep"), (11, ".cloud"))
  boxes = open_still(number).bounding_boxes(css(thing))
  expect boxes.size == 5
  expect boxes.all(box => boxes.count(other => other.overlaps(box)) == 1)
}

test "a wide ravine's ruler is numbered right up to its span" {
  expect open_still(12).texts(css(".ruler text")) == ["1", "3", "5", "7", "9", "11", "13", "15"]
}

test "the card that would be said hangs above the button, with the others apart from it" {
  tab = open_still(19)
  for button in ["Previous card", "Previous card", "Say it", "Next card", "Take back"] {
    tab.click(button)
    lit = tab.bounding_box(css(".offer[aria-current]"))
    expect (middle(lit) - middle(tab.bounding_box("Say it"))).abs() < 2.0
    expect tab.bounding_boxes(css(".offer")).count(card => card.overlaps(lit)) == 1
  }
}
