import test_tabs { css, open_tab, wait }
import ./playing { in_spotlight, lie_for_2, lie_for_3, nose }

with test_tabs

test "the other keys do what the help says" {
  tab = open_tab("/")
  for key in ["s", "left", "space", "z"] { tab.press(key) }
  wait(4s)
  expect in_spotlight(tab) == lie_for_2 and nose(tab) == "1 ft"
  for key in ["space", "r"] { tab.press(key) }
  expect in_spotlight(tab) == lie_for_3 and nose(tab) == "1 ft"
  tab.press("c")
  expect tab.has_text(css(".cricket"), "I shouldn’t encourage you")
}

test "a held space bar says one card" {
  tab = open_tab("/")
  tab.key_down("space")
  wait(1s)
  tab.key_repeat("space")
  tab.key_up("space")
  expect nose(tab) == "4 ft"
}

test "after a click on another button, the space bar still says the card" {
  tab = open_tab("/")
  tab.click(each("Stop", "Ask the cricket"))
  tab.press("space")
  expect nose(tab) == "4 ft"
}

test "a button that was reached by keyboard keeps its space bar" {
  tab = open_tab("/")
  tab.press_in("Stop", "space")
  expect nose(tab) == "1 ft" and tab.is_visible("Roll")
}

test "the keys rest while the help is open" {
  tab = open_tab("/")
  tab.click("How to play")
  for key in ["right", "escape"] { tab.press(key) }
  expect in_spotlight(tab) == lie_for_3
  tab.press("space")
  expect nose(tab) == "4 ft"
}

test "taking back when nothing's been said neither holds up the line nor drops a hint" {
  tab = open_tab("/")
  wait(3s)
  tab.press("z")
  wait(1s)
  expect in_spotlight(tab) == playing.truth_for_1
  for key in ["c", "z"] { tab.press(key) }
  wait(4s)
  expect in_spotlight(tab) == lie_for_3
  expect tab.has_text(css(".cricket"), "I shouldn’t encourage you")
}

test "once he's across, Z does nothing, and R plays again" {
  tab = open_tab("/?ravine=1")
  for key in ["space", "right", "space"] { tab.press(key) }
  wait(1s)
  result = tab.screen()
  tab.press("z")
  expect tab.screen() == result and nose(tab) == "6 ft" and tab.is_visible("Next ravine")
  tab.press("r")
  expect nose(tab) == "1 ft" and tab.count(css(".offer")) == 3
}
