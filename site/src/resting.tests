// The main button rests for half a second after it's pressed, and after a strike that crosses.
import test_tabs { BrowserTab, css, open_tab, role, wait }
import ./playing {
  in_spotlight, lie_for_2, nose, open_ravine, ravine_name, say, stars_won, transcript,
}
import ./ravine_3 { b, c, d, e }

with test_tabs

test "a double click says only one card" {
  tab = open_tab("/")
  tab.double_click("Say it")
  expect nose(tab) == "4 ft" and tab.count(css(".offer")) == 2
}

test "a double click neither skips the crossing nor speaks in the next ravine" {
  tab = open_tab("/")
  say(tab, lie_for_2)
  tab.double_click("Say it")
  expect ravine_name(tab) == "1. Fibber’s Ditch" and nose(tab) == "6 ft"
  wait(1s)
  tab.double_click("Next ravine")
  expect ravine_name(tab) == "2. Honest Hollow" and nose(tab) == "1 ft"
}

test "a ravine can be crossed by keys alone, and a quick second press does nothing" {
  tab = open_tab("/")
  tab.press("space")
  wait(1s)
  for key in ["right", "space", "space"] { tab.press(key) }
  expect nose(tab) == "6 ft"
  wait(1s)
  for key in ["space", "space"] { tab.press(key) }
  expect ravine_name(tab) == "2. Honest Hollow" and nose(tab) == "1 ft"
  wait(1s)
  tab.press("space")
  expect nose(tab) == "4 ft"
}

test "after a strike that crosses, the next keys don't skip the result" {
  tab = open_ravine("3", said: [d, b, c, e])
  expect nose(tab) == "14 ft"
  tab.click("Strike out remark 1")
  for key in ["space", "enter"] {
    wait(150ms)
    tab.press(key)
  }

  expect tab.address() == "/?ravine=3" and stars_won(tab) == 3
  wait(1s)
  tab.press("space")
  expect tab.address() == "/?ravine=4"
}

// Takes him across ravine 3 by one of the moves that can.
fn crossed_by(move: Str) -> BrowserTab {
  tab = open_ravine("3", said: if move.starts_with("×") { [d, b, c, e][..] } else { [b, c][..] })
  while not move.starts_with("×") and in_spotlight(tab) != e { tab.press("right") }

  match move {
    "Say it" => tab.click("Say it")
    "the card" => tab.click(css(".offer[aria-current]"))
    "space" => tab.press("space")
    "× by click" => tab.click("Strike out remark 1")
    "× by enter" => tab.press_in("Strike out remark 1", "enter")
    else => tab.press_in("Strike out remark 1", "space")
  }

  tab
}

test "however he crosses, the main button rests for half a second, however it's pressed" {
  set_time_limit(180s)
  tab = crossed_by(each("Say it", "the card", "space", "× by click", "× by enter", "× by space"))
  for press in ["space", "enter", "click", "space in the theater"] {
    wait(110ms)
    match press {
      "click" => tab.click("Next ravine")
      "space in the theater" => tab.press_in(css("#theater"), "space")
      key => tab.press_in("Next ravine", key)
    }

    expect (press, tab.address(), stars_won(tab)) == (press, "/?ravine=3", 3)
  }

  wait(100ms)
  tab.press("space")
  expect tab.address() == "/?ravine=4"
}

// Any other move ends the rest.

test "a quick player who picks another card isn't taken to have pressed twice" {
  tab = open_tab("/")
  for key in ["space", "right", "space"] {
    tab.press(key)
    wait(150ms)
  }

  expect nose(tab) == "6 ft"
}

test "after a click on a ×, the space bar says its card, however soon after a remark" {
  tab = open_ravine("3", said: [b, d])
  tab.press("space")
  tab.click("Strike out remark 1")
  tab.press("space")
  expect transcript(tab) == [d, e, b]
}

test "after a strike that doesn't cross, the space bar speaks at once" {
  tab = open_ravine("3", said: [b, d, c])
  tab.click("Strike out remark 2")
  expect nose(tab) == "10 ft"
  wait(100ms)
  tab.press("space")
  expect nose(tab) == "16 ft" and transcript(tab) == [b, c, d]
}

test "another move ends the rest after a strike that crosses" {
  tab = open_ravine("3", said: [d, b, c, e])
  tab.click("Strike out remark 1")
  for key in ["right", "space"] {
    wait(100ms)
    tab.press(key)
  }

  expect tab.address() == "/?ravine=4" and tab.stored(:local, "progress") == `{"best":[[3,3]]}`
}

// Each makes one of the player's moves, by its key or by a click.
const other_moves: List<Text> = [
  "left", "right", "s", "z", "r", "c", "Previous card", "Next card", "Roll", "Take back",
  "Start over", "Ask the cricket", "a card",
]

fn screen_after(moves: [Text], pause: Duration, browser: Str) -> Text {
  tab = open_tab("/?ravine=1", browser: browser)
  tab.press("s")
  for move in moves {
    match move[..] {
      "a card" => tab.click(css(".offer:not([aria-current])"))
      label if tab.count(role(:button, label)) == 1 => tab.click(label)
      key => tab.press(key)
    }

    wait(pause)
  }

  wait(1s)
  tab.screen()
}

fn expect_haste_changes_nothing(moves: [Text]) {
  expect screen_after(moves, 100ms, "hasty") == screen_after(moves, 700ms, "patient")
}

test "a press that follows any other move counts, however soon after a remark" {
  set_time_limit(180s)
  expect_haste_changes_nothing(["space", other_moves[each(0..other_moves.size)], "space"])
}

test "a press that follows any other move counts, however soon after a crossing" {
  set_time_limit(120s)
  expect_haste_changes_nothing(["space", "right", "space", each("z", "r", "Play again"), "space"])
}
