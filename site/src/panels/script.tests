import test_tabs { css, open_tab }
import ../playing {
  in_spotlight, lie_for_2, lie_for_3, nose, say, transcript, truth_for_1, verdicts,
}

with test_tabs

test "each remark is listed with its verdict, its evidence and its effect" {
  tab = open_tab("/")
  expect tab.is_visible("He hasn’t said a word.") and tab.count(css(".bubble")) == 0
  say(tab, lie_for_3)
  say(tab, truth_for_1)
  expect tab.texts(css(".bubble")) == ["There are exactly 3 trees. True −1"]
  expect transcript(tab) == [lie_for_3, truth_for_1]
  expect verdicts(tab) == ["Lie +3", "True −1"]
  expect tab.texts(css(".evidence"))
    == ["He could see 2 crows and 3 trees.", "He could see 3 trees."]
  expect tab.texts(css(".lengths")) == ["1 → 4 ft", "4 → 3 ft"]
}

test "a remark that's taken back returns to the spotlight" {
  tab = open_tab("/")
  expect tab.is_disabled("Take back") and tab.is_disabled("Start over")
  say(tab, truth_for_1)
  say(tab, lie_for_2)
  expect tab.texts(css(".measures div")) == ["Gap 6 ft", "Nose 2 ft", "Short by 4 ft"]
  tab.click("Take back")
  expect nose(tab) == "0 ft" and in_spotlight(tab) == lie_for_2
  expect transcript(tab) == [truth_for_1]
}

test "starting over puts every card back" {
  tab = open_tab("/")
  say(tab, lie_for_2)
  say(tab, truth_for_1)
  tab.click("Start over")
  expect nose(tab) == "1 ft" and in_spotlight(tab) == lie_for_3
  expect tab.count(css(".offer")) == 3 and tab.is_visible("He hasn’t said a word.")
}

test "the transcript has more room just where there are joined cards" {
  expect ["20", "21", "H1", "H3"].map(label => open_tab("/?ravine={label}").count(css(".roomy")))
    == [0, 0, 1, 1]
}
