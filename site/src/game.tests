import json
import test_tabs { BrowserTab, css, open_tab, role, wait }
import ./playing { cross, in_sight, lie_for_2, lie_for_3, nose, ravine_name, say, verdicts }
import ./story
import ./progress { Progress }
import ./road

with test_tabs

fn measures(tab: BrowserTab) -> Text { tab.texts(css(".measures div")).join(", ") }

test "an exact nose takes him across, and on to the next ravine" {
  tab = open_tab("/")
  say(tab, lie_for_3)
  expect tab.count(css(".puppet.crossing")) == 0
  say(tab, lie_for_2)
  expect measures(tab) == "Gap 6 ft, Nose 6 ft, Fit Exact"
  expect tab.is_visible("Across, on 2 lies and 0 truths!")
    and tab.count(css(".puppet.crossing")) == 1
  tab.click("Next ravine")
  expect ravine_name(tab) == "2. Honest Hollow" and tab.address() == "/?ravine=2"
  expect measures(tab) == "Gap 5 ft, Nose 1 ft, Short by 4 ft"
  tab.back()
  expect ravine_name(tab) == "1. Fibber’s Ditch" and nose(tab) == "1 ft"
}

test "a nose that's too long is no bridge until a truth trims it" {
  tab = open_tab("/?ravine=2")
  say(tab, "There are more clouds than sheep.")
  expect measures(tab) == "Gap 5 ft, Nose 7 ft, Over by 2 ft" and not tab.is_visible("Next ravine")
  say(tab, "There are exactly 4 crows.")
  expect tab.is_visible("Across, on 1 lie and 1 truth!") and tab.is_visible("Next ravine")
  tab.click("Play again")
  expect nose(tab) == "1 ft" and tab.count(css(".offer")) == 3
}

test "a double click neither skips the crossing nor speaks in the next ravine" {
  tab = open_tab("/")
  say(tab, lie_for_2)
  tab.double_click("Say it")
  expect ravine_name(tab) == "1. Fibber’s Ditch" and nose(tab) == "6 ft"
  wait(1s)
  tab.double_click("Next ravine")
  expect ravine_name(tab) == "2. Honest Hollow" and nose(tab) == "1 ft"
}

test "the same boast is a lie when he opens with it, and true later on" {
  tab = open_tab("/?ravine=5")
  say(tab, "My nose is longer than 2 feet.")
  expect tab.texts(css(".script .verdict, .script small"))
    == ["Lie +4", "His nose was 1 foot long.", "1 → 5 ft"]
  tab.click("Take back")
  say(tab, "There are exactly 3 clouds.")
  say(tab, "My nose is longer than 2 feet.")

  // The card is marked 4, but there were only 3 feet to take.
  expect verdicts(tab) == ["Lie +2", "True −3"] and nose(tab) == "0 ft"
}

test "a shout scares a crow out of the picture, and taking it back brings the crow home" {
  tab = open_tab("/?ravine=13")
  expect tab.texts(css(".offer.shout .words")) == ["There are exactly 3 sheep!"]
  say(tab, "There are exactly 3 sheep!")
  expect tab.count(css(".crow:not(.flown)")) == 2 and tab.name_of(css(".stage")).contains("2 crows")
  expect in_sight(tab, ".crow").size == 2
  tab.click("Take back")
  wait(1s)
  expect tab.count(css(".crow:not(.flown)")) == 3 and in_sight(tab, ".crow").size == 3
}

test "an address that names no ravine opens the first" {
  tab = open_tab("/?ravine={each("0", "-3", "two", "", "99999999999999999999")}")
  expect ravine_name(tab) == "1. Fibber’s Ditch"
}

test "the whole story can be played through" {
  set_time_limit(120s)
  tab = open_tab("/")
  for i, it in story.levels {
    expect ravine_name(tab) == "{i + 1}. {it.name}"
    cross(tab, it.ravine.puzzle)
    expect tab.has_text(css(".curtain-call"), "Home at last") == (i == 19)
    tab.click(if i == 19 { "Encore!" } else { "Next ravine" })
    wait(1s)
  }

  expect ravine_name(tab) == "21. Showman’s Gorge"
}

test "a link to a ravine on the open road can be played" {
  tab = open_tab("/?ravine=1883")
  cross(tab, road.level_of(:numbered(1883)).ravine.puzzle)
  tab.click("Next ravine")
  expect tab.address() == "/?ravine=1884"
}

test "however long he's left alone, only the line moves" {
  set_time_limit(120s)
  tab = open_tab("/?ravine=13")
  say(tab, "There are exactly 3 sheep!")
  shown = css(".wings h2, .measures, .script, .cricket, .offer")
  (texts, stage) = (tab.texts(shown), tab.name_of(css(".stage")))
  wait(10m)
  expect tab.texts(shown) == texts and tab.name_of(css(".stage")) == stage
  expect tab.stored(:local, "progress") is none
}

// No claim can rule out a timer in a panel that has a move's button, so this waits for one.
test "with the line stopped, a week changes nothing, however the play stands" {
  set_time_limit(120s)
  tab = open_tab("/?ravine=1")
  keys = each("s", "s space c", "space s space right space c", "s space right space")
  for key in keys.split(' ') { tab.press(key) }
  wait(1s)
  (screen, stars) = (tab.screen(), tab.stored(:local, "progress"))
  wait(24h * 7)
  expect tab.screen() == screen and tab.stored(:local, "progress") == stars
}

test "stars are saved only on crossing, and under the number that's shown" {
  tab = open_tab("/?ravine=2")
  say(tab, "There are more clouds than sheep.")
  tab.click("Ask the cricket")
  tab.click("Ravines")
  tab.click("1. Fibber’s Ditch, 0 of 3 stars")
  wait(1s)
  say(tab, lie_for_3)
  expect tab.stored(:local, "progress") is none
  say(tab, lie_for_2)
  expect tab.stored(:local, "progress") == `{"best":[[1,3]]}`
  tab.back()
  say(tab, "There are exactly 4 crows.")
  expect tab.stored(:local, "progress") == `{"best":[[1,3],[2,2]]}`
}

// The page runs as JavaScript, whose own numbers would round this one.
test "a link far along the road opens the published ravine, and its stars stay with it" {
  far_along = 9007199254740993
  tab = open_tab("/?ravine={far_along}")
  expect ravine_name(tab) == "9007199254740993. Swindler’s Rift"
  expect measures(tab) == "Gap 16 ft, Nose 1 ft, Short by 15 ft"
  expect tab.texts(css(".offer .mark")) == ["8 ft", "3 ft", "1 ft", "7 ft", "3 ft", "2 ft"]
  cross(tab, road.level_of(:numbered(far_along)).ravine.puzzle)
  tab.visit("/")
  for sentence in [lie_for_3, lie_for_2] { say(tab, sentence) }
  kept = json.decode<Progress>(tab.stored(:local, "progress") else "")
  expect kept.best.map((ravine, stars) => (ravine, Int(stars))) == [(far_along, 3), (1, 3)]
}

// Each makes one of the player's moves, by its key or by a click.
const other_moves: List<Text> = [
  "left", "right", "s", "z", "r", "c", "Previous card", "Next card", "Roll", "Take back",
  "Start over", "Ask the cricket", "a card",
]

fn screen_after(moves: [Text], pause: Duration, browser: Str) -> Text {
  tab = open_tab("/?ravine=1", browser: browser)
  tab.press("s")
  for move in moves {
    match move[..] {
      "a card" => tab.click(css(".offer:not([aria-current])"))
      label if tab.count(role(:button, label)) == 1 => tab.click(label)
      key => tab.press(key)
    }

    wait(pause)
  }

  wait(1s)
  tab.screen()
}

fn expect_haste_changes_nothing(moves: [Text]) {
  expect screen_after(moves, 100ms, "hasty") == screen_after(moves, 700ms, "patient")
}

test "a press that follows any other move counts, however soon after a remark" {
  set_time_limit(180s)
  expect_haste_changes_nothing(["space", other_moves[each(0..other_moves.size)], "space"])
}

test "a press that follows any other move counts, however soon after a crossing" {
  set_time_limit(120s)
  expect_haste_changes_nothing(["space", "right", "space", each("z", "r", "Play again"), "space"])
}

test "the road goes on from the last ravine that has a number" {
  last = Int.max_value() - 1
  tab = open_tab("/?ravine={last}")
  cross(tab, road.level_of(:numbered(last)).ravine.puzzle)
  tab.click("Next ravine")
  expect (tab.address(), ravine_name(tab)) == ("/?ravine=21", "21. Showman’s Gorge")
}
