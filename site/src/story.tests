import ./wording

// These figures came from a separate search, which was used to design the ravines.
expect levels.map(it => it.ravine.fewest)
  == [2, 2, 3, 3, 2, 3, 3, 4, 3, 3, 4, 4, 2, 3, 4, 5, 4, 5, 5, 6]

// The number of statements in each way across.
fn answer_sizes(puzzle: Puzzle) -> List<Int> {
  if puzzle.is_spanned() { return [0] }
  var sizes = List<Int>()
  for index in 0..puzzle.cards.size {
    sizes.append(answer_sizes(puzzle.after(index)).map(size => size + 1))
  }

  sizes
}

test "the cricket is right about how many ways lead across" {
  moonshine_gap = answer_sizes(levels[16].ravine.puzzle)
  expect moonshine_gap.size == 60 and moonshine_gap.count(size => size == 4) == 1
  expect answer_sizes(levels[19].ravine.puzzle) == [6, 7, 7, 7]
}

test "no ravine offers the same statement twice" {
  for it in levels {
    cards = it.ravine.puzzle.cards
    expect Set.of(cards.map(card => card.statement)).size == cards.size
  }
}

// The verdict that the advice gives to these words after a truth or a lie, going by its English.
fn taught_verdict(advice: Str, words: Str, is_after_truth: Bool) -> Bool? {
  previous = if is_after_truth { "a truth" } else { "a lie" }
  if not advice.contains("“{words}”") { return none }
  if advice.contains("true after {previous}") { return true }
  if advice.contains("a lie after {previous}") { return false }
  none
}

// Tries every order of the cards, and gives how many verdicts the advice foretold.
fn count_foretold(advice: Str, puzzle: Puzzle) -> Int {
  if puzzle.is_spanned() { return 0 }
  var count = 0
  for index, card in puzzle.cards {
    words = wording.words(card.statement)
    if puzzle.scene.previous is some(previous)
        and taught_verdict(advice, words, previous.was_true) is some(taught) {
      expect (words, card.statement.is_true_in(puzzle.scene)) == (words, taught)
      count += 1
    }

    count += count_foretold(advice, puzzle.after(index))
  }

  count
}

test "whatever the cricket teaches of a card after a lie or a truth holds in every order of play" {
  set_time_limit(120s)
  teachers = levels.filter(it => count_foretold(it.advice, it.ravine.puzzle) > 0)
  expect teachers.map(it => it.name) == ["The Confessional"]
}
