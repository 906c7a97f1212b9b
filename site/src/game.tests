import json
import test_tabs { BrowserTab, css, open_tab, wait }
import ./playing {
  cross, in_sight, in_spotlight, lie_for_2, lie_for_3, nose, ravine_name, say, stars_won,
  truth_for_1, verdicts,
}
import ./story
import ./progress { Progress }
import ./road

with test_tabs

fn measures(tab: BrowserTab) -> Text { tab.texts(css(".measures div")).join(", ") }

test "an exact nose takes him across, and on to the next ravine" {
  tab = open_tab("/")
  say(tab, lie_for_3)
  expect tab.count(css(".puppet.crossing")) == 0
  say(tab, lie_for_2)
  expect measures(tab) == "Gap 6 ft, Nose 6 ft, Fit Exact"
  expect tab.is_visible("Across, on 2 lies and 0 truths!")
    and tab.count(css(".puppet.crossing")) == 1
  tab.click("Next ravine")
  expect ravine_name(tab) == "2. Honest Hollow" and tab.address() == "/?ravine=2"
  expect measures(tab) == "Gap 5 ft, Nose 1 ft, Short by 4 ft"
  tab.back()
  expect ravine_name(tab) == "1. Fibber’s Ditch" and nose(tab) == "1 ft"
}

test "README.md's example crosses ravine 1, however long it takes to press Stop" {
  tab = open_tab("/")
  wait(each(0s, 4s, 8s))
  tab.click("Stop")
  if in_spotlight(tab) != lie_for_3 { tab.click(css(".offer", showing: lie_for_3)) }
  tab.click("Say it")
  expect nose(tab) == "4 ft" and in_spotlight(tab) == truth_for_1
  tab.press("right")
  expect in_spotlight(tab) == lie_for_2
  tab.click("Say it")
  expect nose(tab) == "6 ft" and stars_won(tab) == 3
}

test "a nose that's too long is no bridge until a truth trims it" {
  tab = open_tab("/?ravine=2")
  say(tab, "There are more clouds than sheep.")
  expect measures(tab) == "Gap 5 ft, Nose 7 ft, Over by 2 ft" and not tab.is_visible("Next ravine")
  say(tab, "There are exactly 4 crows.")
  expect tab.is_visible("Across, on 1 lie and 1 truth!") and tab.is_visible("Next ravine")
  tab.click("Play again")
  expect nose(tab) == "1 ft" and tab.count(css(".offer")) == 3
}

test "the same boast is a lie when he opens with it, and true later on" {
  tab = open_tab("/?ravine=5")
  say(tab, "My nose is longer than 2 feet.")
  expect tab.texts(css(".script .verdict, .script small"))
    == ["Lie +4", "His nose was 1 foot long.", "1 → 5 ft"]
  tab.click("Take back")
  say(tab, "There are exactly 3 clouds.")
  say(tab, "My nose is longer than 2 feet.")

  // The card is marked 4, but there were only 3 feet to take.
  expect verdicts(tab) == ["Lie +2", "True −3"] and nose(tab) == "0 ft"
}

test "a shout scares a crow out of the picture, and taking it back brings the crow home" {
  tab = open_tab("/?ravine=13")
  expect tab.texts(css(".offer.shout .words")) == ["There are exactly 3 sheep!"]
  say(tab, "There are exactly 3 sheep!")
  expect tab.count(css(".crow:not(.flown)")) == 2 and tab.name_of(css(".stage")).contains("2 crows")
  expect in_sight(tab, ".crow").size == 2
  tab.click("Take back")
  wait(1s)
  expect tab.count(css(".crow:not(.flown)")) == 3 and in_sight(tab, ".crow").size == 3
}

test "the whole story can be played through" {
  set_time_limit(120s)
  tab = open_tab("/")
  for i, it in story.levels {
    expect ravine_name(tab) == "{i + 1}. {it.name}"
    cross(tab, it.ravine.puzzle)
    expect tab.has_text(css(".curtain-call"), "Home at last") == (i == 19)
    tab.click(if i == 19 { "Encore!" } else { "Next ravine" })
    wait(1s)
  }

  expect ravine_name(tab) == "21. Showman’s Gorge"
}

test "a link to a ravine on the open road can be played" {
  tab = open_tab("/?ravine=1883")
  cross(tab, road.level_of(:numbered(1883)).ravine.puzzle)
  tab.click("Next ravine")
  expect tab.address() == "/?ravine=1884"
}

// The page runs as JavaScript, whose own numbers would round this one.
test "a link far along the road opens the published ravine, and its stars stay with it" {
  far_along = 9007199254740993
  tab = open_tab("/?ravine={far_along}")
  expect ravine_name(tab) == "9007199254740993. Swindler’s Rift"
  expect measures(tab) == "Gap 16 ft, Nose 1 ft, Short by 15 ft"
  expect tab.texts(css(".offer .mark")) == ["8 ft", "3 ft", "1 ft", "7 ft", "3 ft", "2 ft"]
  cross(tab, road.level_of(:numbered(far_along)).ravine.puzzle)
  tab.visit("/")
  for sentence in [lie_for_3, lie_for_2] { say(tab, sentence) }
  kept = json.decode<Progress>(tab.stored(:local, "progress") else "")
  expect kept.best.map((ravine, stars) => (ravine, Int(stars))) == [(far_along, 3), (1, 3)]
}

test "the road goes on from the last ravine that has a number" {
  last = Int.max_value() - 1
  tab = open_tab("/?ravine={last}")
  cross(tab, road.level_of(:numbered(last)).ravine.puzzle)
  tab.click("Next ravine")
  expect (tab.address(), ravine_name(tab)) == ("/?ravine=21", "21. Showman’s Gorge")
}
