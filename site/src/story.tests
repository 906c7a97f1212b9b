// These figures came from a separate search, which was used to design the ravines.
expect levels.map(it => it.ravine.fewest)
  == [2, 2, 3, 3, 2, 3, 3, 4, 3, 3, 4, 4, 2, 3, 4, 5, 4, 5, 5, 6]

// The number of statements in each way across.
fn answer_sizes(puzzle: Puzzle) -> List<Int> {
  if puzzle.is_spanned() { return [0] }
  var sizes = List<Int>()
  for index in 0..puzzle.cards.size {
    sizes.append(answer_sizes(puzzle.after(index)).map(size => size + 1))
  }

  sizes
}

test "the cricket is right about how many ways lead across" {
  moonshine_gap = answer_sizes(levels[16].ravine.puzzle)
  expect moonshine_gap.size == 60 and moonshine_gap.count(size => size == 4) == 1
  expect answer_sizes(levels[19].ravine.puzzle) == [6, 7, 7, 7]
}

test "no ravine offers the same statement twice" {
  for it in levels {
    cards = it.ravine.puzzle.cards
    expect Set.of(cards.map(card => card.statement)).size == cards.size
  }
}
