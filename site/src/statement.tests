const meadow = Scene { crows: 3, trees: 2, sheep: 2, clouds: 0, nose: 5 }

fn after(statement: Statement, was_true: Bool) -> Scene {
  Scene { ..meadow, previous: Remark { statement, was_true } }
}

test "a tie isn't more, and exactly isn't at least" {
  expect Statement.more(:crow, :tree).is_true_in(meadow)
  expect not Statement.more(:tree, :crow).is_true_in(meadow)
  expect not Statement.more(:tree, :sheep).is_true_in(meadow)
  expect Statement.same_number(:tree, :sheep).is_true_in(meadow)
  expect not Statement.same_number(:crow, :sheep).is_true_in(meadow)
  expect Statement.exactly(3, :crow).is_true_in(meadow)
  expect not Statement.exactly(each(2, 4), :crow).is_true_in(meadow)
}

test "none of something is an even number" {
  expect Statement.odd_number(:crow).is_true_in(meadow)
  expect not Statement.odd_number(each(Kind.tree, Kind.cloud)).is_true_in(meadow)
  expect Statement.nose_even.is_true_in(Scene { nose: 0 })
  expect not Statement.nose_odd.is_true_in(Scene { nose: 0 })
}

test "a nose of five feet is odd, and neither longer nor shorter than five" {
  expect Statement.nose_odd.is_true_in(meadow) and not Statement.nose_even.is_true_in(meadow)
  expect Statement.nose_longer_than(4).is_true_in(meadow)
  expect not Statement.nose_longer_than(5).is_true_in(meadow)
  expect not Statement.nose_shorter_than(5).is_true_in(meadow)
  expect Statement.nose_shorter_than(6).is_true_in(meadow)
}

test "before he has spoken, whatever he says of his previous remark is a lie" {
  statements: List<Statement> = [
    :just_lied, :just_told_truth, :just_mentioned(:crow), :just_mentioned_nose,
  ]
  expect not statements.any(statement => statement.is_true_in(meadow))
}

test "the previous remark keeps the verdict that it got" (said: Statement, was_true: Bool) {
  expect Statement.just_told_truth.is_true_in(after(said, was_true)) == was_true
  expect Statement.just_lied.is_true_in(after(said, was_true)) != was_true
}
