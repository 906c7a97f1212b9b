// Sizes and helpers for the tests in this folder, which all have the browser's usual font.
// test/enlarged.py tries the cards with larger ones, and test/legible.py in windows of any size.
import test_tabs { BoundingBox, BrowserTab, css }

// README.md promises that a ravine opens with the buttons in reach at these sizes.
pub const promised_screens = [(375, 667), (844, 390), (900, 700), (960, 600), (1024, 600)]

const upright_phones = [
  (280, 653), (320, 568), (360, 740), (390, 844), (412, 915), (440, 956), (411, 1096),
]

// Each is here both ways up.
pub const phones: List<(Int, Int)> =
  upright_phones.flat_map(((short, long)) => [(short, long), (long, short)])

pub fn window(width: Int, height: Int) -> BoundingBox {
  BoundingBox { x: 0.0, y: 0.0, width: F64(width), height: F64(height) }
}

pub fn bottom(box: BoundingBox) -> F64 { box.y + box.height }

// This allows a pixel for rounding.
pub fn holds(outer: BoundingBox, inner: BoundingBox) -> Bool {
  outer.x - 1.0 <= inner.x
    and outer.y - 1.0 <= inner.y
    and inner.x + inner.width <= outer.x + outer.width + 1.0
    and bottom(inner) <= bottom(outer) + 1.0
}

// Each card is on the line and apart from the others, with its words and its mark apart inside it.
pub fn can_read_cards(tab: BrowserTab, screen: BoundingBox) -> Bool {
  (line, cards) = (tab.bounding_box(css(".line")), tab.bounding_boxes(css(".offer")))
  (words, marks) = (tab.bounding_boxes(css(".words")), tab.bounding_boxes(css(".mark")))
  for i, card in cards {
    is_whole = holds(screen, card) and holds(line, card)
    is_clear = cards.count(other => other.overlaps(card)) == 1 and not words[i].overlaps(marks[i])
    if not (is_whole and is_clear and holds(card, words[i]) and holds(card, marks[i])) {
      return false
    }
  }

  not tab.overflows_horizontally(css(".words"))
}
