import ./story

test "the best result is kept, and play resumes at the first gap" {
  var progress = Progress {}
  expect progress.first_uncrossed() == 1
  for (number, stars) in [(1, 3), (1, 1), (2, 1), (2, 2), (4, 3)] { progress.record(number, stars) }
  expect [1, 2, 3, 4].map(number => progress.stars(number)) == [3, 2, 0, 3]
  expect progress.first_uncrossed() == 3 and progress.first_uncrossed(from: 4) == 5
}

test "a total runs from the first ravine to the last, and leaves out any beyond" {
  progress = json.decode<Progress>(`{"best":[[21,3],[20,2],[1,1],[0,3]]}`)
  expect [0, 19, 20].map(last => progress.total(last)) == [0, 1, 3]
}

// Boaster's Gap can be crossed in two remarks, or in three.
fn stars_for(route: [Int], had_hint: Bool) -> Stars? {
  var attempt = Attempt(story.levels[4].ravine)
  for index in route { attempt.say(index) }

  Award.won_by(attempt, had_hint)?.stars()
}

test stars_for {
  [2, 0], false    => 3
  [2, 0], true     => 2
  [1, 0, 1], false => 2
  [1, 0, 1], true  => 1
  [], false        => none
  [1, 0], false    => none
}

test "the list has the crossed ravines and the first gap, in order of number" {
  expect Progress {}.listed(21) == [21]
  progress = json.decode<Progress>(`{"best":[[1883,3],[100,1],[20,3],[21,2],[50,0]]}`)
  expect progress.listed(21) == [21, 22, 100, 1883]
}
