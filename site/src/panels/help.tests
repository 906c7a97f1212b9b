import test_tabs { css, open_blank_tab, open_tab }
import ../keyboard

with test_tabs

test "the help lists the keys in a window that's half of a laptop's screen" {
  tab = open_tab("/")
  tab.resize(683, 650)
  tab.press_in("How to play", "enter")
  expect tab.has_text(css(".help"), "Stop or roll the line")
}

test "the help lists every key at any width, except on a touch screen that's a phone's size" {
  is_touch = each(false, true)
  tab = open_blank_tab()
  if is_touch { tab.add_touch_screen() }
  tab.visit("/")
  tab.click("How to play")
  for width in [320, 480, 640, 900, 1280] {
    tab.resize(width, 800)
    listed = keyboard.commands.count(command => tab.has_text(css(".help"), command.label))
    expect (width, listed) == (width, if is_touch and width < 900 { 0 } else { 7 })
  }
}

test "the help says that an attempt and its hint are kept" {
  tab = open_tab("/")
  tab.click("How to play")
  expect tab.has_text(css(".help"), "attempt is kept when you leave or reload, and so is its hint")
}

test "the help explains joining and singing" {
  tab = open_tab("/")
  tab.click("How to play")
  for rule in [
    "“and” it’s true only if both halves are",
    "“or” if either is, or both",
    "is sung, and afterward one more sheep",
  ] {
    expect tab.has_text(css(".help"), rule)
  }
}

test "the help explains striking out" {
  tab = open_tab("/")
  tab.click("How to play")
  expect tab.has_text(css(".help"), "The × beside a remark strikes out just that one")
}
