// Plays the page against a plain model of README.md's rules. The model learns its ravine by looking
// at the page, and uses none of the game's code.
import random
import test_tabs { BrowserTab, css, open_tab, wait }
import ./playing { in_sight, in_spotlight, nose }
import ./reader { Heard, Sight }

with test_tabs

data Offer { sentence: Text, mark: Int }
data Position { gap: Int, sight: Sight, offers: List<Offer>, lit: Int }
data Model { now: Position, earlier: List<Position> = [], had_hint: Bool = false }

type Move =
  | say
  | next
  | previous
  | let_pass
  | take_back
  | strike_out(Int)
  | start_over
  | ask_cricket
  | reload
  | go_away

fn look_at(tab: BrowserTab) -> Position {
  things = [("crows", ".crow"), ("trees", ".tree"), ("sheep", ".sheep"), ("clouds", ".cloud")]
  var counts = Map<Text, Int>()
  for (name, selector) in things { counts[name] = in_sight(tab, selector).size }

  (sentences, marks) = (tab.texts(css(".offer .words")), tab.texts(css(".offer .mark")))
  Position {
    gap: tab.count(css(".ruler circle")),
    sight: Sight { counts, nose: feet(nose(tab)) },
    offers: List.filled_by(sentences.size, i => Offer {
      sentence: sentences[i],
      mark: feet(marks[i]),
    }),
    lit: if sentences.is_empty() {
      0
    } else {
      sentences.find(in_spotlight(tab)) else panic("no card is lit")
    },
  }
}

fn feet(label: Str) -> Int {
  label.strip_suffix(" ft")?.to_int() else panic("{label} isn't a length")
}

fn Position.is_across(self) -> Bool { @sight.nose == @gap }

fn Position.after(self, index: Int) -> Position {
  var next = copy self
  Offer { sentence, mark } = next.offers.remove(index)
  was_true = @sight.believes(sentence)
  next.sight.nose = max(@sight.nose + if was_true { -mark } else { mark }, 0)
  if sentence.ends_with("!") {
    next.sight.counts["crows"] = max(@sight.count("crows") - 1, 0)
  }

  if sentence.ends_with(" ♪") {
    next.sight.counts["sheep"] = min(@sight.count("sheep") + 1, 5)
  }

  next.sight.previous = Heard { sentence, was_true }
  next.lit = if index < next.offers.size { index } else { 0 }
  next
}

// Tries every order of every choice of cards.
fn Position.shortest_way(self) -> List<Int>? {
  if @is_across() { return [] }
  var ways = List<List<Int>>()
  for index in 0..@offers.size {
    if @after(index).shortest_way() is some(rest) { ways.push([index] + rest) }
  }

  ways.min_by(way => way.size)
}

// The verdicts along each way across, whatever its length.
fn Position.all_ways(self) -> List<List<Bool>> {
  if @is_across() { return [[]] }
  var ways = List<List<Bool>>()
  for index, offer in @offers {
    for rest in @after(index).all_ways() { ways.push([@sight.believes(offer.sentence)] + rest) }
  }

  ways
}

fn Position.wind(edit self, distance: Int) {
  if not @offers.is_empty() { @lit = (@lit + distance).floor_mod(@offers.size) }
}

fn Position.light(edit self, sentence: Str) {
  @lit = @offers.find_where(offer => offer.sentence == sentence) else panic("a card was lost")
}

// Makes a move on both the page and the model, and compares them. The line is kept stopped.
fn Model.make(edit self, move: Move, tab: BrowserTab) {
  match move {
    :say => {
      tab.press("space")
      wait(600ms)
      if not @now.offers.is_empty() {
        @earlier.push(@now)
        @now = @now.after(@now.lit)
      }
    }
    :next | :previous => {
      tab.press(if move == :next { "right" } else { "left" })
      @now.wind(if move == :next { 1 } else { -1 })
    }
    :let_pass => {
      tab.press("s")
      wait(4s)
      tab.press("s")
      @now.wind(1)
    }
    :take_back => {
      tab.press("z")
      if @earlier.pop() is some(before) { @now = before }
    }
    :strike_out(place) => {
      tab.click("Strike out remark {place + 1}")
      wait(1s)
      @say_all_but(place)
    }
    :start_over => {
      tab.press("r")
      while @earlier.pop() is some(before) { @now = before }

      @now.lit = 0
    }
    :ask_cricket => {
      tab.press("c")
      @had_hint = true
      @hear(tab.texts(css(".cricket p")).join("|"))
    }
    :reload => {
      tab.reload()
      tab.press("s")
      @come_back(tab)
    }
    :go_away => {
      for button in ["Ravines", "1. Fibber’s Ditch, 0 of 3 stars"] { tab.click(button) }
      tab.back()
      @come_back(tab)
    }
  }

  @expect_shown(tab)
}

// He says the same sentences from the start, leaving one out, and stops if the nose fits.
fn Model.say_all_but(edit self, place: Int) {
  var sentences = @earlier.map(before => before.offers[before.lit].sentence)
  struck = sentences.remove(place)
  while @earlier.pop() is some(before) { @now = before }

  for sentence in sentences {
    if @now.is_across() { break }
    @now.light(sentence)
    @earlier.push(@now)
    @now = @now.after(@now.lit)
  }

  @now.light(struck)
}

// All is as he left it, except that the first card is lit and no hint is on show.
fn Model.come_back(edit self, tab: BrowserTab) {
  @now.lit = 0
  hints = ["I shouldn’t encourage you", "There’s no way across"]
  expect not hints.any(hint => tab.has_text(css(".cricket p"), hint))
}

fn Model.hear(edit self, advice: Str) {
  way = @now.shortest_way() else {
    last_hope = @earlier.find_last_where(before => before.shortest_way() is not none)
      else panic("there was never a way across")
    expect advice.contains("Take back {@earlier.size - last_hope} remark")
    return
  }

  @now.lit =
    @now.offers.find_where(offer => advice.contains(offer.sentence)) else panic("he named no card")
  expect @now.after(@now.lit).shortest_way()?.size == way.size - 1
}

fn Model.expect_shown(self, tab: BrowserTab) {
  var expected = copy @now
  expected.sight.previous = none
  if @now.is_across() { expected = Position { ..expected, offers: [], lit: 0 } }
  expect look_at(tab) == expected
  expect tab.texts(css(".script li > :not(.strike)")) == @earlier.flat_map(script_entry)
  expect tab.count(css(".strike")) == if @now.is_across() { 0 } else { @earlier.size }
}

fn script_entry(before: Position) -> List<Text> {
  sentence = before.offers[before.lit].sentence
  (from, to) = (before.sight.nose, before.after(before.lit).sight.nose)
  verdict = if before.sight.believes(sentence) { "True −{from - to}" } else { "Lie +{to - from}" }
  [sentence, verdict, before.sight.reasons(sentence).join(" "), "{from} → {to} ft"]
}

test "the page agrees with a player who goes only by what can be seen" {
  set_time_limit(300s)
  (road, number, may_ask) = each(
    ("", 4, true),
    ("", 10, false),
    ("", 20, true),
    ("", 408, false),
    ("H", 17, true),
    ("H", 25, false),
  )
  stars_key = if road == "H" { "high-road" } else { "progress" }
  tab = open_tab("/?ravine={road}{number}")
  tab.press("s")
  var model = Model { now: look_at(tab) }
  way = model.now.shortest_way() else panic("the ravine that's shown can't be spanned")

  // He wanders first, and then takes the shortest way.
  var moves: List<Move> = List.filled(6, Move.say) + [:next, :previous, :let_pass, :take_back]
  moves.append([:reload, :go_away])
  if may_ask { moves.append([:ask_cricket, :ask_cricket]) }
  var rng = random.new(number)
  rng.shuffle(edit moves)
  for move in moves + [:start_over, :reload] {
    if not model.now.is_across() { model.make(move, tab) }
  }

  for index in way {
    if model.now.is_across() { break }
    expect tab.stored(:local, stars_key) is none
    while model.now.lit != index { model.make(:next, tab) }

    model.make(:say, tab)
  }

  stars = 3 - Int(model.earlier.size > way.size) - Int(model.had_hint)
  expect tab.count(css(".awards .won")) == stars
  expect tab.stored(:local, stars_key) == "\{\"best\":[[{number},{stars}]]}"
}

test "the page agrees with that player at a dead end, and on the way out of it" {
  tab = open_tab("/?ravine=2")
  tab.press("s")
  var model = Model { now: look_at(tab) }
  for _ in 0..4 { model.make(:say, tab) }

  expect model.now.shortest_way() is none
  for _ in 0..4 {
    model.make(:ask_cricket, tab)
    model.make(:reload, tab)
    model.make(:take_back, tab)
  }
}

test "the page agrees with that player as remarks are struck out, from any place" {
  set_time_limit(180s)
  (label, seed) = each(("16", 1), ("H17", 2), ("H25", 3))
  tab = open_tab("/?ravine={label}")
  tab.press("s")
  var model = Model { now: look_at(tab) }, rng = random.new(seed), strikes = 0
  for _ in 0..4 { model.make(:say, tab) }

  while strikes < 5 and not model.now.is_across() {
    model.make(:strike_out(rng.below(model.earlier.size)), tab)
    strikes += 1
    for move in [if strikes == 3 { Move.reload } else { Move.next }, :say] {
      if not model.now.is_across() { model.make(move, tab) }
    }
  }

  expect strikes >= 3
}

test "that player finds just one shortest way over each High Road ravine, and none by lies alone" {
  set_time_limit(180s)
  tab = open_tab("/")
  for number in 1..=30 {
    tab.visit("/?ravine=H{number}")
    ways = look_at(tab).all_ways()
    fewest = match number {
      1..=3 => 3
      4..=10 => 4
      11..=20 => 5
      else => 6
    }

    expect (number, ways.map(way => way.size).filter(size => size <= fewest)) == (number, [fewest])
    expect (number, ways.all(way => way.has(true))) == (number, true)
  }
}
