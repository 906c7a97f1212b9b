// Striking out one remark, on the page.
import test_tabs { BrowserTab, css, open_tab, wait }
import ./playing { in_sight, in_spotlight, nose, open_ravine, say, stars_won, transcript }
import ./ravine_3 { a, b, c, d, e }

with test_tabs

fn strike(tab: BrowserTab, number: Int) {
  tab.click("Strike out remark {number}")
  wait(1s)
}

fn effects(tab: BrowserTab) -> List<Text> { tab.texts(css(".script .verdict, .lengths")) }

fn on_line(tab: BrowserTab) -> List<Text> { tab.texts(css(".offer .words")) }

test "a remark that's struck out returns to the line, and doesn't count toward the fewest" {
  tab = open_ravine("3", said: [b, d, c])
  expect nose(tab) == "16 ft" and tab.count(css(".strike")) == 3
  strike(tab, 2)
  expect nose(tab) == "10 ft" and transcript(tab) == [b, c]
  expect effects(tab) == ["Lie +5", "1 → 6 ft", "Lie +4", "6 → 10 ft"]
  expect tab.texts(css(".bubble")) == ["{c} Lie +4"]
  expect on_line(tab) == [a, d, e] and in_spotlight(tab) == d
  say(tab, e)
  expect stars_won(tab) == 3 and tab.count(css(".script button")) == 0
}

test "the attempt is kept as it then stands, and Take back doesn't bring the remark back" {
  tab = open_ravine("3", said: [d, c, b])
  strike(tab, 1)
  expect nose(tab) == "10 ft"
  if each(true, false) { tab.reload() }
  expect nose(tab) == "10 ft" and transcript(tab) == [c, b]
  tab.click("Take back")
  expect nose(tab) == "5 ft" and transcript(tab) == [c] and on_line(tab) == [a, b, d, e]
}

test "striking out a shout brings its crow home" {
  shout = "There are exactly 3 sheep!"
  tab = open_ravine("13", said: [shout, "The trees and clouds are equal in number."])
  expect nose(tab) == "6 ft" and in_sight(tab, ".crow").size == 2
  strike(tab, 1)
  expect nose(tab) == "0 ft" and in_sight(tab, ".crow").size == 3
  expect tab.texts(css(".offer.shout[aria-current] .words")) == [shout]
}

const song = "There are exactly 5 sheep ♪"
const after_song = "The number of sheep is odd, and I just told a lie."

test "striking out the last remark is Take back, and striking out a song sends its sheep away" {
  tab = open_ravine("H3", said: [song, after_song])
  expect nose(tab) == "2 ft"
  tab.click("Take back")
  (screen, kept) = (tab.screen(), tab.stored(:local, "attempt/H3"))
  say(tab, after_song)
  strike(tab, 2)
  expect nose(tab) == "6 ft" and in_sight(tab, ".sheep").size == 5
  expect tab.screen() == screen and tab.stored(:local, "attempt/H3") == kept
  strike(tab, 1)
  wait(1s)
  expect nose(tab) == "1 ft" and in_sight(tab, ".sheep").size == 4
  expect tab.count(css(".bubble")) == 0 and tab.is_visible("He hasn’t said a word.")
}

test "a later remark is judged afresh, so a truth can turn into a lie" {
  tab = open_ravine("H3", said: [song, after_song])
  expect effects(tab) == ["Lie +5", "1 → 6 ft", "True −4", "6 → 2 ft"]
  strike(tab, 1)
  expect nose(tab) == "5 ft" and effects(tab) == ["Lie +4", "1 → 5 ft"]
  expect tab.texts(css(".bubble")) == ["{after_song} Lie +4"]
  expect tab.has_text(css(".evidence"), "4 sheep")
}

test "striking out clears a hint, which still costs its star" {
  tab = open_ravine("3", said: [b, d, c])
  tab.click("Ask the cricket")
  expect tab.has_text(css(".cricket p"), "Take back 2 remarks.")
  strike(tab, 2)
  expect not tab.has_text(css(".cricket p"), "Take back 2 remarks.")
  say(tab, e)
  expect stars_won(tab) == 2 and tab.is_visible("The cricket helped")
}

test "a double click strikes out one remark, and after Enter the space bar says its card" {
  tab = open_ravine("3", said: [b, d, c])
  tab.double_click("Strike out remark 1")
  expect nose(tab) == "11 ft" and transcript(tab) == [d, c]
  for _ in 0..10 {
    if not tab.is_focused("Strike out remark 1") { tab.press("tab") }
  }

  tab.press(each("enter", "space"))
  expect nose(tab) == "5 ft"
  tab.press("space")
  expect nose(tab) == "11 ft" and transcript(tab) == [c, d]
}

// Without (d), the nose fits after (e), whether or not (a) came next.
test "if the later remarks now make the nose fit, he crosses there, and his stars are saved" {
  tab = open_ravine("3", said: [d, b, c, e])
  if each(false, true) { say(tab, a) }
  tab.press_in("Strike out remark 1", "enter")
  expect nose(tab) == "8 ft" and transcript(tab) == [b, c, e] and tab.count(css(".strike")) == 0
  expect tab.is_visible("Across, on 2 lies and 1 truth!") and tab.is_focused("Next ravine")
  expect tab.stored(:local, "progress") == `{"best":[[3,3]]}`
  expect tab.stored_keys(:local) == ["progress"]
}

test "a line that was waiting on a hint rolls on, after its card has had its full time" {
  tab = open_tab("/?ravine=3")
  for sentence in [b, c] { say(tab, sentence) }
  tab.click("Ask the cricket")
  expect in_spotlight(tab) == e and tab.is_visible("Roll")
  tab.click("Strike out remark 1")
  wait(3s)
  expect in_spotlight(tab) == b
  wait(1s)
  expect in_spotlight(tab) == d
}

test "of two tabs on one ravine, the attempt of the one that struck out last is kept" {
  first = open_ravine("3", said: [b, d, c])
  second = open_ravine("3", said: [a])
  strike(first, 1)
  expect transcript(first) == [d, c] and transcript(second) == [b, d, c, a]
  second.reload()
  expect transcript(second) == [d, c]
}

test "on the High Road, a strike that crosses after a hint wins two of that road's stars" {
  tab = open_ravine("H3", said: [
    "There are exactly 4 sheep.",
    song,
    "My nose is shorter than 4 feet ♪",
    after_song,
  ])
  expect tab.texts(css(".lengths")) == ["1 → 0 ft", "0 → 5 ft", "5 → 11 ft", "11 → 7 ft"]
  tab.click("Ask the cricket")
  expect tab.has_text(css(".cricket p"), "Take back 4 remarks.")
  strike(tab, 1)
  expect tab.texts(css(".lengths")) == ["1 → 6 ft", "6 → 12 ft", "12 → 8 ft"]
  expect stars_won(tab) == 2 and tab.is_visible("The cricket helped")
  tab.click("Ravines")
  expect tab.texts(css(".total")) == ["0 of the story’s 60 stars", "2 of the High Road’s 90 stars"]
  tab.reload()
  expect tab.address() == "/?ravine=H3" and nose(tab) == "1 ft" and transcript(tab).is_empty()
}
