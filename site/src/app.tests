import test_tabs { css, open_tab }

with test_tabs

test "the first ravine is drawn with all that there is to count" {
  tab = open_tab("/")
  expect [".crow", ".tree", ".sheep", ".cloud"].map(thing => tab.count(css(thing))) == [2, 3, 1, 2]
  expect tab.name_of(css(".stage"))
    == "A puppet at a ravine, with 2 crows, 3 trees, 1 sheep, 2 clouds."
  expect tab.texts(css(".ruler text")) == ["1", "2", "3", "4", "5", "6"]
  expect tab.texts(css(".tag")) == ["1 ft"]
}

test "the sound stays off once it's turned off" {
  tab = open_tab("/")
  tab.click("Turn sound off")
  tab.reload()
  tab.click("Turn sound on")
  expect tab.is_visible("Turn sound off")
}

test "random play breaks nothing" {
  set_time_limit(120s)
  open_tab(each("/", "/?ravine=16", "/?ravine=H30")).run_random_steps(60)
}

test "home is in sight only from the story's last ravine" {
  expect ["19", "20", "21", "H20"].map(label => open_tab("/?ravine={label}").count(css(".cottage")))
    == [0, 1, 0, 0]
}
