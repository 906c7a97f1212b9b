import test_tabs { css, open_tab, role, wait }
import ../playing { cross, in_spotlight, lie_for_3, nose, ravine_name, say }

with test_tabs

test "any ravine can be picked, and the line waits meanwhile" {
  tab = open_tab("/")
  tab.click("Ravines")
  expect tab.count(css(".ticket")) == 21 and tab.is_visible("0 of the story’s 60 stars")
  wait(4s)
  tab.click("Close")
  expect in_spotlight(tab) == lie_for_3
  tab.click("Ask the cricket")
  tab.click("Ravines")
  tab.click("9. Echo Chasm, 0 of 3 stars")
  expect ravine_name(tab) == "9. Echo Chasm" and tab.count(role(:dialog)) == 0
  expect tab.has_text(css(".cricket"), "Now you may talk about your previous remark")
}

test "picking the ravine that's open keeps an unfinished attempt, and replays a finished one" {
  tab = open_tab("/")
  say(tab, lie_for_3)
  tab.click("Ravines")
  tab.click("1. Fibber’s Ditch, 0 of 3 stars")
  expect nose(tab) == "4 ft"
  wait(1s)
  say(tab, playing.lie_for_2)
  tab.click("Ravines")
  tab.click("1. Fibber’s Ditch, 3 of 3 stars")
  expect nose(tab) == "1 ft"
}

test "tabs that are open together pool their stars, and keep each ravine's best" {
  (one, other, third) = (open_tab("/"), open_tab("/"), open_tab("/?ravine=3"))
  other.click("Ask the cricket")
  third.click("Ask the cricket")
  cross(one, story.levels[0].ravine.puzzle)
  cross(third, story.levels[2].ravine.puzzle)
  cross(other, story.levels[0].ravine.puzzle)
  one.click("Ravines")
  expect one.is_visible("5 of the story’s 60 stars") and one.count(css(".ticket .won")) == 5
  expect one.is_visible("1. Fibber’s Ditch, 3 of 3 stars")
  expect one.is_visible("3. Shepherd’s Leap, 2 of 3 stars")
}
