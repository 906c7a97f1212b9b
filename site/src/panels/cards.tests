import test_tabs { css, open_tab, wait }
import ../playing { in_spotlight, lie_for_2, lie_for_3, nose, say, truth_for_1 }

with test_tabs

test "the cards show their lengths, scroll past, and come round again" {
  tab = open_tab("/")
  expect tab.texts(css(".offer .mark")) == ["3 ft", "1 ft", "2 ft"]
  for sentence in [lie_for_3, truth_for_1, lie_for_2, lie_for_3] {
    expect in_spotlight(tab) == sentence
    wait(3600ms)
  }

  expect nose(tab) == "1 ft"
}

test "a press says the card in the spotlight, and the next one gets its full time" {
  tab = open_tab("/")
  wait(6s)
  tab.click("Say it")
  expect nose(tab) == "0 ft"
  expect tab.texts(css(".offer .words")) == [lie_for_3, lie_for_2]
  wait(3s)
  tab.click("Say it")
  expect nose(tab) == "2 ft" and in_spotlight(tab) == lie_for_3
}

test "a stopped line moves only by hand" {
  tab = open_tab("/")
  tab.click("Stop")
  tab.click("Previous card")
  wait(4s)
  expect in_spotlight(tab) == lie_for_2
  tab.click("Roll")
  wait(4s)
  expect in_spotlight(tab) == lie_for_3
}

test "a click on a card brings it to the spotlight, and another says it" {
  tab = open_tab("/")
  tab.click(css(".offer", showing: lie_for_2))
  expect in_spotlight(tab) == lie_for_2 and nose(tab) == "1 ft"
  wait(1s)
  tab.click(css(".offer", showing: lie_for_2))
  expect nose(tab) == "3 ft"
}

test "the cards can run out" {
  tab = open_tab("/")
  for sentence in [truth_for_1, lie_for_2, lie_for_3] { say(tab, sentence) }
  tab.click("Next card")
  expect nose(tab) == "5 ft"
  expect tab.is_visible("He has nothing left to say.") and tab.is_disabled("Say it")
}

test "a sung card and a shouted one are each marked as such" {
  tab = open_tab("/?ravine=H7")
  expect tab.texts(css(".offer.song .words")).map(text => text.ends_with(" ♪")) == [true]
  expect tab.texts(css(".offer.shout .words")).map(text => text.ends_with("!")) == [true]
  expect tab.count(css(".song .mark svg")) == 1 and tab.count(css(".mark svg")) == 2
}

test "a click that's held while the line rolls says the card that's lit when it's let go" {
  tab = open_tab("/?ravine=3")
  wait(2500ms)
  tab.hover("Say it")
  tab.pointer_down()
  expect in_spotlight(tab) == "There are more crows than trees."
  wait(2s)
  expect tab.is_visible("He hasn’t said a word.")
  tab.pointer_up()
  expect tab.texts(css(".script q, .script .verdict, .lengths"))
    == ["There are more clouds than sheep.", "Lie +5", "1 → 6 ft"]
}
