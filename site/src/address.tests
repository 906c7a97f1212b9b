// The address always names the ravine.
import test_tabs { css, open_tab, wait }
import ./playing {
  in_spotlight, lie_for_2, lie_for_3, nose, ravine_name, say, stars_won, truth_for_1,
}

with test_tabs

const notice = "That link names no ravine."

test "the address is given the ravine's number, with no extra step for Back" {
  tab = open_tab("/")
  expect tab.address() == "/?ravine=1" and not tab.is_visible(notice)
  for sentence in [lie_for_3, lie_for_2] { say(tab, sentence) }
  tab.press("z")
  expect nose(tab) == "6 ft" and stars_won(tab) == 3
  tab.reload()
  expect ravine_name(tab) == "1. Fibber’s Ditch" and nose(tab) == "1 ft"

  tab.visit("/?ravine=1,883")
  expect ravine_name(tab) == "2. Honest Hollow" and tab.address() == "/?ravine=2"
  wait(20s)
  expect tab.is_visible(notice)
  tab.click("Stop")
  expect not tab.is_visible(notice)
  tab.back()
  expect ravine_name(tab) == "1. Fibber’s Ditch" and tab.address() == "/?ravine=1"
}

test "the next visit opens at the first ravine that's still to be crossed" {
  tab = open_tab("/")
  for sentence in [lie_for_3, lie_for_2] { say(tab, sentence) }
  expect ravine_name(tab) == "1. Fibber’s Ditch"
  tab.visit("/")
  expect ravine_name(tab) == "2. Honest Hollow"
}

test "an address that names no ravine opens the first" {
  tab = open_tab("/?ravine={each("0", "-3", "two", "", "99999999999999999999")}")
  expect ravine_name(tab) == "1. Fibber’s Ditch"
}

test "there's a notice just when the link gave a ravine that isn't valid" {
  tab = open_tab("/?ravine=2")
  expect not tab.is_visible(notice)
  for query in ["=", "", "=0", "=-3", "=two", "=2.0", "={Int.max_value()}"] {
    tab.visit("/?ravine{query}")
    expect (query, tab.address(), tab.is_visible(notice)) == (query, "/?ravine=1", true)
  }

  tab.visit("/?from=a-friend")
  expect tab.address() == "/?ravine=1" and not tab.is_visible(notice)
}

test "any move takes the notice away" {
  tab = open_tab("/?ravine=none")
  expect tab.is_visible(notice)
  tab.press(each("space", "left", "right", "s", "z", "r", "c"))
  expect not tab.is_visible(notice)
}

test "the notice outlasts a look at the list of ravines, and goes when one is picked" {
  tab = open_tab("/?ravine=none")
  for button in ["Ravines", "Close"] { tab.click(button) }
  expect tab.is_visible(notice)
  tab.click("Ravines")
  tab.click(each("1. Fibber’s Ditch, 0 of 3 stars", "9. Echo Chasm, 0 of 3 stars"))
  expect not tab.is_visible(notice)
}

test "a High Road ravine has one spelling, and no bare address opens one" {
  set_time_limit(120s)
  tab = open_tab("/?ravine=H30")
  expect (tab.address(), ravine_name(tab)) == ("/?ravine=H30", "H30. The Tallest Tale")
  expect not tab.is_visible(notice)
  for spelling in ["h7", "H07", "H0", "H31", "H"] {
    tab.visit("/?ravine={spelling}")
    expect (spelling, tab.address(), tab.is_visible(notice)) == (spelling, "/?ravine=1", true)
    expect ravine_name(tab) == "1. Fibber’s Ditch"
  }

  tab.store(:local, "high-road", `{"best":[[1,3]]}`)
  tab.visit("/")
  expect tab.address() == "/?ravine=1"
}

test "a bad link brings back a kept attempt, and its notice outlasts muting but not a strike" {
  tab = open_tab("/?ravine=1")
  for sentence in [truth_for_1, lie_for_2] { say(tab, sentence) }
  expect nose(tab) == "2 ft"
  tab.visit("/?ravine=none")
  expect ravine_name(tab) == "1. Fibber’s Ditch" and nose(tab) == "2 ft" and tab.is_visible(notice)
  tab.click("Turn sound off")
  expect tab.is_visible(notice)
  tab.click("Strike out remark 1")
  expect not tab.is_visible(notice) and nose(tab) == "3 ft" and in_spotlight(tab) == truth_for_1
}

test "a number with zeros in front opens the same ravine, and the same attempt" {
  boast = "My nose is an even number of feet."
  tab = open_tab("/?ravine=7")
  say(tab, boast)
  remark = css(".script q, .script .verdict, .lengths")
  expect tab.texts(remark) == [boast, "Lie +4", "1 → 5 ft"]
  tab.visit("/?ravine=007")
  expect ravine_name(tab) == "7. Evens and Odds" and not tab.is_visible(notice)
  expect tab.texts(remark) == [boast, "Lie +4", "1 → 5 ft"]
}
