test "the best result is kept, and play resumes at the first gap" {
  var progress = Progress {}
  expect progress.first_uncrossed() == 1
  for (number, stars) in [(1, 3), (1, 1), (2, 1), (2, 2), (4, 3)] { progress.record(number, stars) }
  expect [1, 2, 3, 4].map(number => progress.stars(number)) == [3, 2, 0, 3]
  expect progress.first_uncrossed() == 3 and progress.first_uncrossed(from: 4) == 5
}
