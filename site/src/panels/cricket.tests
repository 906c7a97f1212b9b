import test_tabs { BrowserTab, css, open_tab, wait }
import ../playing { in_spotlight, lie_for_2, lie_for_3, open_ravine, say, truth_for_1 }
import ../ravine_3 { a, b, c, d, e }

with test_tabs

fn heard(tab: BrowserTab) -> Text { tab.texts(css(".cricket p")).join("|") }

test "the line waits on the cricket's card until it has been said" {
  tab = open_tab("/?ravine=2")
  tab.click("Ask the cricket")
  expect heard(tab) == "I shouldn’t encourage you, but say “There are more clouds than sheep.”"
  wait(4s)
  expect in_spotlight(tab) == "There are more clouds than sheep."
  tab.click("Say it")
  expect heard(tab).starts_with("Too long is no better than too short.")
  wait(4s)
  expect in_spotlight(tab) == "There are exactly 4 crows."
}

test "a line that the player stopped is still stopped after a hint" {
  tab = open_tab("/")
  for button in ["Stop", "Ask the cricket", "Say it"] { tab.click(button) }
  wait(4s)
  expect in_spotlight(tab) == truth_for_1
}

test "at a dead end he says how far to go back, and doesn't repeat stale advice" {
  tab = open_tab("/")
  for sentence in [lie_for_3, truth_for_1, lie_for_2] { say(tab, sentence) }
  expect heard(tab) == "That’s every card, and it doesn’t fit. Take something back."
  tab.click("Ask the cricket")
  expect heard(tab) == "There’s no way across from here. Take back 2 remarks."
  tab.click(each("Take back", "Start over"))
  expect heard(tab).starts_with("Every lie makes your nose longer")
}

test "on ravine 12, what he says of “I just told a lie” is how it's judged" {
  tab = open_tab("/?ravine=12")
  expect heard(tab) == "“I just told a lie” is true after a lie, and a lie after a truth."
  effects = css(".script .verdict, .lengths")
  say(tab, "I just mentioned the trees.")
  say(tab, "I just told a lie.")
  expect tab.texts(effects) == ["Lie +7", "1 → 8 ft", "True −3", "8 → 5 ft"]
  tab.click("Start over")
  say(tab, "The trees and sheep are equal in number.")
  say(tab, "I just told a lie.")
  expect tab.texts(effects) == ["True −1", "1 → 0 ft", "Lie +3", "0 → 3 ft"]
}

test "Roll leaves his card behind but keeps his hint, and asking again holds the line again" {
  his_card = "There are more clouds than sheep."
  tab = open_tab("/?ravine=2")
  tab.click("Ask the cricket")
  expect in_spotlight(tab) == his_card
  tab.click("Roll")
  wait(4s)
  expect in_spotlight(tab) == "There are more trees than crows." and heard(tab).contains(his_card)
  tab.click("Ask the cricket")
  expect in_spotlight(tab) == his_card
  wait(4s)
  expect in_spotlight(tab) == his_card
}

test "a hint to take remarks back doesn't hold the line" {
  hint = "There’s no way across from here. Take back 2 remarks."
  tab = open_ravine("3", said: [b, d, c])
  for button in ["Roll", "Ask the cricket"] { tab.click(button) }
  expect heard(tab) == hint and in_spotlight(tab) == e
  wait(4s)
  expect heard(tab) == hint and in_spotlight(tab) == a
}
