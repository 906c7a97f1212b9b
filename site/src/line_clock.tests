import test_tabs { css, open_tab, wait }
import ./playing { say }

with test_tabs

test "however long he's left alone, only the line moves" {
  set_time_limit(120s)
  tab = open_tab("/?ravine=13")
  say(tab, "There are exactly 3 sheep!")
  shown = css(".wings h2, .measures, .script, .cricket, .offer")
  (texts, stage) = (tab.texts(shown), tab.name_of(css(".stage")))
  wait(10m)
  expect tab.texts(shown) == texts and tab.name_of(css(".stage")) == stage
  expect tab.stored(:local, "progress") is none
}

// No claim can rule out a timer in a panel that has a move's button, so this waits for one.
test "with the line stopped, a week changes nothing, however the play stands" {
  set_time_limit(120s)
  tab = open_tab("/?ravine=1")
  keys = each("s", "s space c", "space s space right space c", "s space right space")
  for key in keys.split(' ') { tab.press(key) }
  wait(1s)
  (screen, stars) = (tab.screen(), tab.stored(:local, "progress"))
  wait(24h * 7)
  expect tab.screen() == screen and tab.stored(:local, "progress") == stars
}
