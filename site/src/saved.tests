import test_tabs { BrowserTab, css, open_blank_tab, open_tab, wait }
import ./playing {
  in_sight, in_spotlight, lie_for_2, lie_for_3, nose, ravine_name, say, stars_won, truth_for_1,
  verdicts,
}

with test_tabs

fn nose_and_cards(tab: BrowserTab) -> (Text, Int) { (nose(tab), tab.count(css(".offer"))) }

fn pick(tab: BrowserTab, ticket: Str) {
  tab.click("Ravines")
  tab.click(css(".ticket", showing: ticket))
  wait(1s)
}

test "stars are saved only on crossing, and under the number that's shown" {
  tab = open_tab("/?ravine=2")
  say(tab, "There are more clouds than sheep.")
  tab.click("Ask the cricket")
  tab.click("Ravines")
  tab.click("1. Fibber’s Ditch, 0 of 3 stars")
  wait(1s)
  say(tab, lie_for_3)
  expect tab.stored(:local, "progress") is none
  say(tab, lie_for_2)
  expect tab.stored(:local, "progress") == `{"best":[[1,3]]}`
  tab.back()
  say(tab, "There are exactly 4 crows.")
  expect tab.stored(:local, "progress") == `{"best":[[1,3],[2,2]]}`
}

test "a reload keeps an unfinished attempt, but not one that has crossed" {
  tab = open_tab("/?ravine=13")
  say(tab, "There are exactly 3 sheep!")
  tab.reload()
  expect nose_and_cards(tab) == ("7 ft", 3) and in_sight(tab, ".crow").size == 2
  expect verdicts(tab) == ["Lie +6"] and in_spotlight(tab) == "There are more crows than trees."
  tab.click("Say it")
  expect verdicts(tab) == ["Lie +6", "Lie +2"] and stars_won(tab) == 3
  tab.reload()
  expect nose_and_cards(tab) == ("1 ft", 4) and in_sight(tab, ".crow").size == 3
  expect tab.stored_keys(:local) == ["progress"]
}

test "each ravine keeps its own attempt, with the previous remark and all that can be taken back" {
  tab = open_tab("/?ravine=9")
  say(tab, "There are more crows than trees.")
  pick(tab, "Fibber’s Ditch")
  say(tab, lie_for_2)
  expect nose(tab) == "3 ft"
  tab.back()
  expect ravine_name(tab) == "9. Echo Chasm" and nose(tab) == "8 ft"
  say(tab, "I just told a lie.")
  expect verdicts(tab) == ["Lie +7", "True −4"] and nose(tab) == "4 ft"
  for _ in 0..2 { tab.click("Take back") }
  expect nose_and_cards(tab) == ("1 ft", 4)
  pick(tab, "Fibber’s Ditch")
  expect nose(tab) == "3 ft"
}

test "a hint is kept until he crosses, through reloads and starting over" {
  (lie, truth) = ("There are more clouds than sheep.", "There are exactly 4 crows.")
  tab = open_tab("/?ravine=2")
  tab.click("Ask the cricket")
  tab.reload()
  expect tab.has_text(css(".cricket p"), "Too long is no better than too short.")
  say(tab, lie)
  expect nose(tab) == "7 ft"
  tab.click("Start over")
  tab.reload()
  expect nose(tab) == "1 ft"
  for sentence in [lie, truth] { say(tab, sentence) }
  expect stars_won(tab) == 2 and tab.is_visible("The cricket helped")
  tab.click("Play again")
  tab.reload()
  for sentence in [lie, truth] { say(tab, sentence) }
  expect stars_won(tab) == 3
}

test "a kept attempt that can't be read or replayed is dropped, and nothing else is" {
  set_time_limit(120s)
  tab = open_tab("/?ravine=1")
  for sentence in [lie_for_3, lie_for_2] { say(tab, sentence) }
  tab.click("Play again")
  wait(1s)
  say(tab, lie_for_2)

  // The last route is a way across.
  routes = ["3", "-1", "2,2", "0.5", "99999999999999999999", "2,1"]
  unreadable: List<Text> = ["sawdust", "", "null", `{"route":[0]}`]
  for damaged in unreadable + routes.map(route => "\{\"route\":[{route}],\"had_hint\":false}") {
    tab.store(:local, "attempt/2", damaged)
    tab.visit("/?ravine=2")
    expect (damaged, nose_and_cards(tab)) == (damaged, ("1 ft", 3))
  }

  expect tab.stored(:local, "progress") == `{"best":[[1,3]]}`
  tab.visit("/?ravine=1")
  expect nose(tab) == "3 ft"
}

fn nose_that_is_kept() -> Text {
  visitor = open_tab("/?ravine=1")
  length = nose(visitor)
  visitor.close()
  length
}

test "two tabs on a ravine play apart, and the last to make a move that counts is kept" {
  set_time_limit(120s)
  (one, other) = (open_tab("/?ravine=1"), open_tab("/?ravine=1"))
  say(one, lie_for_3)
  for key in ["z", "r", "right", "s"] { other.press(key) }
  expect (nose(one), nose(other), nose_that_is_kept()) == ("4 ft", "1 ft", "4 ft")
  for sentence in [truth_for_1, lie_for_2] { say(other, sentence) }
  expect (nose(one), nose(other), nose_that_is_kept()) == ("4 ft", "2 ft", "2 ft")
  one.press("c")
  expect nose_that_is_kept() == "4 ft"
  other.press("z")
  expect nose_that_is_kept() == "0 ft"
  one.press("r")
  expect (nose(one), nose(other), nose_that_is_kept()) == ("1 ft", "0 ft", "1 ft")
}

test "a tab that has crossed leaves another's attempt alone, and isn't charged for its hint" {
  (one, other) = (open_tab("/?ravine=1"), open_tab("/?ravine=1"))
  other.press("c")
  for sentence in [lie_for_3, lie_for_2] { say(one, sentence) }
  expect stars_won(one) == 3
  say(other, lie_for_3)
  for key in ["z", "c", "r"] { one.press(key) }
  expect nose(one) == "1 ft"
  one.reload()
  say(one, lie_for_2)
  expect stars_won(one) == 2 and one.stored(:local, "progress") == `{"best":[[1,3]]}`
}

test "the game can be played though its storage is damaged and full" {
  tab = open_blank_tab()
  tab.store(:local, "progress", "sawdust")
  tab.visit("/")
  tab.set_storage_full(true)
  for sentence in [lie_for_3, lie_for_2] { say(tab, sentence) }
  expect stars_won(tab) == 3
}

test "when storage fills up, an attempt never comes back without its hint" {
  is_hint_saved = each(false, true)
  tab = open_tab("/?ravine=1")
  say(tab, lie_for_3)
  if is_hint_saved { tab.press("c") }
  tab.set_storage_full(true)
  tab.press("c")
  say(tab, truth_for_1)
  expect nose(tab) == "3 ft"
  tab.reload()
  expect nose(tab) == if is_hint_saved { "4 ft" } else { "1 ft" }
  if is_hint_saved {
    say(tab, lie_for_2)
    expect tab.is_visible("The cricket helped")
  }
}

test "stars and the sound setting from before attempts were kept carry over" {
  tab = open_blank_tab()
  tab.store(:local, "progress", `{"best":[[1,3],[2,2]]}`)
  tab.store(:local, "muted", "true")
  tab.visit("/")
  expect tab.address() == "/?ravine=3" and tab.is_visible("Turn sound on")
  tab.click("Ravines")
  expect tab.is_visible("5 of the story’s 60 stars")
}
