const meadow = Scene { crows: 3, trees: 2, sheep: 2, clouds: 0, nose: 5 }

fn after(statement: Statement, was_true: Bool) -> Scene {
  Scene { ..meadow, previous: Remark { statement, was_true } }
}

test "a tie isn't more, and exactly isn't at least" {
  expect Clause.more(:crow, :tree).is_true_in(meadow)
  expect not Clause.more(:tree, :crow).is_true_in(meadow)
  expect not Clause.more(:tree, :sheep).is_true_in(meadow)
  expect Clause.same_number(:tree, :sheep).is_true_in(meadow)
  expect not Clause.same_number(:crow, :sheep).is_true_in(meadow)
  expect Clause.exactly(3, :crow).is_true_in(meadow)
  expect not Clause.exactly(each(2, 4), :crow).is_true_in(meadow)
}

test "none of something is an even number" {
  expect Clause.odd_number(:crow).is_true_in(meadow)
  expect not Clause.odd_number(each(Kind.tree, Kind.cloud)).is_true_in(meadow)
  expect Clause.nose_even.is_true_in(Scene { nose: 0 })
  expect not Clause.nose_odd.is_true_in(Scene { nose: 0 })
}

test "a nose of five feet is odd, and neither longer nor shorter than five" {
  expect Clause.nose_odd.is_true_in(meadow) and not Clause.nose_even.is_true_in(meadow)
  expect Clause.nose_longer_than(4).is_true_in(meadow)
  expect not Clause.nose_longer_than(5).is_true_in(meadow)
  expect not Clause.nose_shorter_than(5).is_true_in(meadow)
  expect Clause.nose_shorter_than(6).is_true_in(meadow)
}

test "before he has spoken, whatever he says of his previous remark is a lie" {
  clauses: List<Clause> = [
    :just_lied, :just_told_truth, :just_mentioned(:crow), :just_mentioned_nose,
  ]
  expect not clauses.any(clause => clause.is_true_in(meadow))
}

test "the previous remark keeps the verdict that it got" (said: Statement, was_true: Bool) {
  expect Clause.just_told_truth.is_true_in(after(said, was_true)) == was_true
  expect Clause.just_lied.is_true_in(after(said, was_true)) != was_true
}

test "“and” needs both halves to be true, and “or” needs either or both" {
  (truth, lie) = (Clause.nose_odd, Clause.exactly(1, :crow))
  pairs = [(truth, truth), (truth, lie), (lie, truth), (lie, lie)]
  expect pairs.map(((a, b)) => Statement.both(a, b).is_true_in(meadow))
    == [true, false, false, false]
  expect pairs.map(((a, b)) => Statement.either(a, b).is_true_in(meadow))
    == [true, true, true, false]
}

test "before he has spoken, a half about his previous remark is false, but the whole may be true" {
  half = each(Clause.just_lied, Clause.just_told_truth, Clause.just_mentioned_nose)
  expect Statement.either(half, :nose_odd).is_true_in(meadow)
  expect not Statement.either(half, :nose_even).is_true_in(meadow)
  expect not Statement.both(half, :nose_odd).is_true_in(meadow)
}

test "a joined remark mentions whatever either half does" {
  scene = after(Statement.both(:more(:crow, :tree), :nose_even), false)
  expect Kind.all.filter(kind => Clause.just_mentioned(kind).is_true_in(scene)) == [:crow, :tree]
  expect Clause.just_mentioned_nose.is_true_in(scene)
}

test "a statement is joined just when it has two halves" {
  expect not Statement.simple(:nose_odd).is_joined()
  expect Statement.both(:nose_odd, :just_lied).is_joined()
  expect Statement.either(:nose_odd, :just_lied).is_joined()
}
