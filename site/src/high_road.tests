import test_tabs { BrowserTab, css, open_tab, wait }
import ./playing { cross, in_sight, in_spotlight, nose, ravine_name, say, stars_won, verdicts }
import ./solver { shortest_route }
import ./statement { Clause }
import ./story
import ./wording

type Topic = scenery | nose | previous_remark

fn topic(clause: Clause) -> Topic {
  match clause {
    :more(_, _) | :same_number(_, _) | :exactly(_, _) | :odd_number(_) => :scenery
    :nose_longer_than(_) | :nose_shorter_than(_) | :nose_even | :nose_odd => :nose
    :just_lied | :just_told_truth | :just_mentioned(_) | :just_mentioned_nose => :previous_remark
  }
}

fn counts_sheep(clause: Clause) -> Bool {
  topic(clause) == :scenery and wording.words(:simple(clause)).contains("sheep")
}

test "from H4 on, each ravine has the cards that were asked for" {
  puzzle = checked_level(each(4..31)).ravine.puzzle
  cards = puzzle.cards
  expect 5 <= cards.size <= 7 and puzzle.span <= 20 and puzzle.scene.nose == 1
  expect Set.of(cards.map(card => wording.words(card.statement))).size == cards.size
  expect cards.count(card => card.statement.is_joined()) >= 2
    and cards.any(card => card.voice == :sung)
  expect cards.any(card => card.statement.clauses().all(counts_sheep))
  for card in cards {
    if card.statement.clauses() is [first, second] { expect topic(first) != topic(second) }
  }
}

test "from H4 on, the shortest way uses a joined card and a sung one" {
  puzzle = checked_level(each(4..31)).ravine.puzzle
  route = shortest_route(puzzle) else panic("there's no way across")
  var left = copy puzzle.cards, said = List<Card>()
  for index in route { said.push(left.remove(index)) }

  expect said.any(card => card.statement.is_joined()) and said.any(card => card.voice == :sung)
}

test "no two ravines have the same statements, name or advice" {
  levels = List.filled_by(30, i => checked_level(i + 1)) + story.levels
  decks =
    levels.map(it => it.ravine.puzzle.cards.map(card => wording.words(card.statement)).sorted())
  expect Set.of(decks).size == 50
  expect Set.of(levels.map(it => it.name)).size == 50
  expect Set.of(levels.map(it => it.advice)).size == 50
}

// The nose, the sheep that can be seen and the cards that are left.
fn position(tab: BrowserTab) -> (Text, Int, Int) {
  (nose(tab), in_sight(tab, ".sheep").size, tab.count(css(".offer")))
}

const h1_cards = [
  "There is exactly 1 tree.",
  "There are exactly 2 clouds, and my nose is longer than 4 feet.",
  "There are more crows than trees, and there are no sheep.",
  "I just told the truth.",
]

const h2_cards = [
  "I just told the truth, or there are exactly 2 crows!",
  "There are no trees, or my nose is an odd number of feet.",
  "I just mentioned my nose.",
  "There are exactly 2 crows.",
]

const h3_cards = [
  "My nose is shorter than 4 feet ♪",
  "The number of sheep is odd, and I just told a lie.",
  "There are exactly 5 sheep ♪",
  "There are exactly 4 sheep.",
]

test "the first three have the gaps, scenes and cards that were asked for" with test_tabs {
  (number, gap, scenery, cards, marks) = each(
    (1, 6, "3 crows, 2 trees, 1 sheep, 2 clouds", h1_cards, [7, 1, 8, 2]),
    (2, 9, "2 crows, 4 trees, 3 sheep, 1 cloud", h2_cards, [1, 4, 5, 2]),
    (3, 8, "1 crow, 3 trees, 4 sheep, 2 clouds", h3_cards, [6, 4, 5, 7]),
  )
  tab = open_tab("/?ravine=H{number}")
  expect tab.texts(css(".measures div")).first() == "Gap {gap} ft" and nose(tab) == "1 ft"
  expect tab.name_of(css(".stage")) == "A puppet at a ravine, with {scenery}."
  expect tab.texts(css(".offer .words")) == cards.map(card => "{card}")
  expect tab.texts(css(".offer .mark")) == marks.map(mark => "{mark} ft")
}

test "H1: one false half makes a lie of “and”, and the transcript says which" with test_tabs {
  [_, b, c, d] = h1_cards
  tab = open_tab("/?ravine=H1")
  expect ravine_name(tab) == "H1. Ampersand Pass"
  say(tab, c)
  expect nose(tab) == "9 ft"
  expect tab.texts(css(".evidence div")) == [
    "First half true: He could see 3 crows and 2 trees.",
    "Second half false: He could see 1 sheep.",
  ]
  for card in [b, d] { say(tab, card) }
  expect verdicts(tab) == ["Lie +8", "True −1", "True −2"] and stars_won(tab) == 3
  expect tab.stored_keys(:local) == ["high-road"]
  expect tab.stored(:local, "high-road") == `{"best":[[1,3]]}`
  tab.click("Next ravine")
  expect tab.address() == "/?ravine=H2" and ravine_name(tab) == "H2. Ditherer’s Fork"
}

test "H2: one true half makes “or” true, and either half counts as a mention" with test_tabs {
  [a, b, c, d] = h2_cards
  tab = open_tab("/?ravine=H2")
  say(tab, a)
  expect nose(tab) == "0 ft" and tab.count(css(".crow:not(.flown)")) == 1
  for card in [d, b] { say(tab, card) }
  expect nose(tab) == "6 ft"
  say(tab, c)
  expect verdicts(tab) == ["True −1", "Lie +2", "Lie +4", "True −5"] and nose(tab) == "1 ft"
  tab.click("Ask the cricket")
  expect tab.has_text(css(".cricket p"), "Take back 4 remarks.")
  tab.click("Start over")
  for card in [c, b, a] { say(tab, card) }
  expect tab.texts(css(".lengths")) == ["1 → 6 ft", "6 → 10 ft", "10 → 9 ft"]
    and stars_won(tab) == 2
}

test "H3: a song draws a sheep, up to five, and undoing it restores the flock" with test_tabs {
  [a, b, c, _] = h3_cards
  tab = open_tab("/?ravine=H3")
  say(tab, c)
  expect verdicts(tab) == ["Lie +5"] and position(tab) == ("6 ft", 5, 3)
  say(tab, a)
  expect verdicts(tab) == ["Lie +5", "Lie +6"] and position(tab) == ("12 ft", 5, 2)
  tab.click("Take back")
  expect position(tab) == ("6 ft", 5, 3)
  tab.click(each("Take back", "Start over"))
  expect position(tab) == ("1 ft", 4, 4)
  for card in [c, a, b] { say(tab, card) }
  expect verdicts(tab) == ["Lie +5", "Lie +6", "True −4"] and stars_won(tab) == 3
}

test "H3 keeps its attempt, its hint and its stars apart from ravine 3's" with test_tabs {
  [a, b, c, _] = h3_cards
  tab = open_tab("/?ravine=H3")
  say(tab, c)
  tab.click("Ask the cricket")
  expect in_spotlight(tab) == a and tab.has_text(css(".cricket p"), a)
  for button in ["Ravines", "3. Shepherd’s Leap, 0 of 3 stars"] { tab.click(button) }
  expect position(tab) == ("1 ft", 4, 5)
  tab.back()
  tab.reload()
  expect ravine_name(tab) == "H3. Yodeler’s Ledge" and position(tab) == ("6 ft", 5, 3)
  for card in [a, b] { say(tab, card) }
  expect stars_won(tab) == 2 and tab.is_visible("The cricket helped")
  tab.visit("/?ravine=3")
  cross(tab, story.levels[2].ravine.puzzle)
  expect stars_won(tab) == 3
  expect tab.stored(:local, "progress") == `{"best":[[3,3]]}`
  expect tab.stored(:local, "high-road") == `{"best":[[3,2]]}`
}
