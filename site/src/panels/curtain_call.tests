import test_tabs { BrowserTab, css, open_blank_tab, open_tab, wait }
import ../playing { awards, cross, lie_for_2, lie_for_3, nose, say }
import ../ravine_id { RavineId }
import ../road

with test_tabs

test "a hint costs a star even after starting over, but playing again can win it" {
  tab = open_tab("/")
  say(tab, lie_for_3)
  tab.click("Ask the cricket")
  tab.click("Start over")
  for sentence in [lie_for_3, lie_for_2] { say(tab, sentence) }
  expect awards(tab) == ["An exact fit", "In only 2 remarks"]
  tab.click("Play again")
  for sentence in [lie_for_3, lie_for_2] { say(tab, sentence) }
  expect awards(tab) == ["An exact fit", "In only 2 remarks", "Without a hint"]
}

test "the long way round costs a star" {
  tab = open_tab("/?ravine=5")
  say(tab, "There are more crows than trees.")
  say(tab, "There are exactly 3 clouds.")
  say(tab, "There are exactly 2 sheep.")
  expect awards(tab) == ["An exact fit", "Without a hint"]
  expect tab.is_visible("It can be done in 2") and tab.is_visible("Across, on 2 lies and 1 truth!")
  tab.click("Ravines")
  expect tab.is_visible("5. Boaster’s Gap, 2 of 3 stars")
}

fn visit_and_cross(tab: BrowserTab, id: RavineId) {
  tab.visit("/?ravine={id.label()}")
  cross(tab, road.level_of(id).ravine.puzzle)
}

fn choices(tab: BrowserTab) -> List<Text> { tab.texts(css(".choices button")) }

test "home offers the High Road's first uncrossed ravine, and its last leads to the open road's" {
  set_time_limit(120s)
  tab = open_blank_tab()
  visit_and_cross(tab, :high(1))
  visit_and_cross(tab, :numbered(20))
  expect choices(tab) == ["Encore!", "The High Road", "Play again"]
  tab.double_click("The High Road")
  expect tab.address() == "/?ravine=H2" and nose(tab) == "1 ft"

  visit_and_cross(tab, :numbered(21))
  expect choices(tab) == ["Next ravine", "Play again"]
  visit_and_cross(tab, :high(30))
  tab.click("Next ravine")
  expect tab.address() == "/?ravine=22"
}

test "The High Road can be chosen by the keyboard, and the keys go on working there" {
  tab = open_blank_tab()
  visit_and_cross(tab, :numbered(20))
  tab.press_in("The High Road", each("enter", "space"))
  expect tab.address() == "/?ravine=H1" and nose(tab) == "1 ft"
  wait(600ms)
  tab.press("space")
  expect nose(tab) == "8 ft"
}

test "H20 isn't home, and leads to H21 though that has been crossed" {
  tab = open_blank_tab()
  tab.store(:local, "high-road", `{"best":[[21,3]]}`)
  visit_and_cross(tab, :high(20))
  expect choices(tab) == ["Next ravine", "Play again"] and not tab.has_text(css("h2"), "Home")
  tab.click("Next ravine")
  expect tab.address() == "/?ravine=H21"
}
