import test_tabs { css, open_tab }

with test_tabs

test "the help lists the keys in a window that's half of a laptop's screen" {
  tab = open_tab("/")
  tab.resize(683, 650)
  tab.press_in("How to play", "enter")
  expect tab.has_text(css(".help"), "Stop or roll the line")
}
