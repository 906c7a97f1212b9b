import test_tabs { BoundingBox, BrowserTab, css }
import ../playing { in_sight, open_ravine, say }

with test_tabs

fn middle(box: BoundingBox) -> F64 { box.x + box.width / 2.0 }

// The mark on the ruler that the tip of the nose is drawn over.
fn drawn_length(tab: BrowserTab) -> Int? {
  pole = tab.bounding_box(css(".pole rect"))
  marks = tab.bounding_boxes(css(".ruler circle"))
  1 + try marks.find_where(mark => (middle(mark) - pole.x - pole.width).abs() < 2.0)
}

test "the nose is drawn to the ruler's scale, and becomes a bridge that he crosses" {
  tab = open_ravine("7", is_still: true)
  expect drawn_length(tab) == 1 and tab.count(css(".ruler circle")) == 12
  say(tab, "My nose is an even number of feet.")
  expect drawn_length(tab) == 5
  say(tab, "There are exactly 2 clouds.")
  say(tab, "My nose is an odd number of feet.")
  expect drawn_length(tab) == 12

  bridge = tab.bounding_box(css(".pole rect"))
  far_edge = tab.bounding_box(css(".far-bank")).x
  expect (bridge.x + bridge.width - far_edge).abs() < 2.0
  expect tab.bounding_boxes(css(".ruler circle")).all(mark => mark.overlaps(bridge))
  expect tab.bounding_box(css(".puppet")).x > far_edge
}

test "five of a kind are all drawn, and apart from each other" {
  (number, thing) = each((10, ".crow"), (4, ".tree"), (7, ".sheep"), (11, ".cloud"))
  boxes = open_ravine("{number}", is_still: true).bounding_boxes(css(thing))
  expect boxes.size == 5
  expect boxes.all(box => boxes.count(other => other.overlaps(box)) == 1)
}

test "a wide ravine's ruler is numbered right up to its span" {
  expect open_ravine("12", is_still: true).texts(css(".ruler text"))
    == ["1", "3", "5", "7", "9", "11", "13", "15"]
}

test "the card that would be said hangs above the button, with the others apart from it" {
  tab = open_ravine("19", is_still: true)
  for button in ["Previous card", "Previous card", "Say it", "Next card", "Take back"] {
    tab.click(button)
    lit = tab.bounding_box(css(".offer[aria-current]"))
    expect (middle(lit) - middle(tab.bounding_box("Say it"))).abs() < 2.0
    expect tab.bounding_boxes(css(".offer")).count(card => card.overlaps(lit)) == 1
  }
}

const countable = ".crow, .tree, .sheep, .cloud"

test "the crows go out of sight one by one, and starting over brings them all back" {
  tab = open_ravine("15", is_still: true)
  expect in_sight(tab, ".crow").size == 2
  say(tab, "There are more sheep than trees!")
  expect in_sight(tab, ".crow").size == 1
  say(tab, "My nose is an even number of feet!")
  expect in_sight(tab, ".crow").size == 0
  tab.click("Start over")
  expect in_sight(tab, ".crow").size == 2
}

// Ravine 408 has five of everything.
test "on a full stage, each thing is big enough to count, and nothing covers it" {
  set_time_limit(120s)
  tab = open_ravine("408", is_still: true)
  tab.resize(each(320, 1280), 800)
  say(tab, "My nose is an odd number of feet.")
  smallest = tab.bounding_box(css(".stage")).width / 30.0
  expect in_sight(tab, countable).count(box => min(box.width, box.height) > smallest) == 20

  // Hovering fails the test if the pointer would land on something in front.
  for n in 1..=5 {
    tab.hover(css(":nth-child({n} of .sheep)"))
    for thing in [".crow", ".tree", ".cloud path"] {
      tab.hover(css(":nth-child({n} of :has(> {thing})) > {thing}"))
    }
  }
}

test "the longest remark hides nothing that has to be counted, on any size of screen" {
  (label, remark, things) = each(
    ("4", "The sheep and clouds are equal in number.", 13),
    ("H17", "My nose is longer than 9 feet, and I just mentioned the sheep ♪", 12),
  )
  tab = open_ravine(label, is_still: true)
  say(tab, remark)
  phones = [(320, 640), (360, 740), (390, 800), (568, 320), (844, 390)]
  for (width, height) in phones[..] + [(560, 800), (562, 800), (900, 700), (1920, 1080)] {
    tab.resize(width, height)
    (bubble, stage) = (tab.bounding_box(css(".bubble")), tab.bounding_box(css(".stage")))
    expect (width, in_sight(tab, countable).count(box => not box.overlaps(bubble)))
      == (width, things)
    expect bubble.y + bubble.height <= stage.y + stage.height
  }
}
