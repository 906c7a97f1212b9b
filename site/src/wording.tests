import ./statement { Remark }

expect words(:more(:crow, :tree)) == "There are more crows than trees"
expect words(:same_number(:sheep, :cloud)) == "The sheep and clouds are equal in number"
expect words(:exactly(0, :crow)) == "There are no crows"
expect words(:exactly(1, :cloud)) == "There is exactly 1 cloud"
expect words(:exactly(4, :sheep)) == "There are exactly 4 sheep"
expect words(:odd_number(:tree)) == "The number of trees is odd"
expect words(:nose_longer_than(1)) == "My nose is longer than 1 foot"
expect words(:nose_shorter_than(6)) == "My nose is shorter than 6 feet"
expect words(:nose_even) == "My nose is an even number of feet"
expect words(:nose_odd) == "My nose is an odd number of feet"
expect words(:just_lied) == "I just told a lie"
expect words(:just_told_truth) == "I just told the truth"

test "he has mentioned a thing just when its name was among his words" (said: Remark, kind: Kind) {
  scene = Scene { previous: said }
  sentence = words(said.statement)
  expect Statement.just_mentioned(kind).is_true_in(scene) == sentence.contains(kind.singular)
  expect Statement.just_mentioned_nose.is_true_in(scene) == sentence.contains("nose")
}

test "the evidence gives the facts that the statement is about" {
  scene = Scene { crows: 1, trees: 4, nose: 7 }
  expect evidence(:more(:crow, :tree), scene) == "He could see 1 crow and 4 trees."
  expect evidence(:exactly(3, :sheep), scene) == "He could see 0 sheep."
  expect evidence(:nose_longer_than(2), scene) == "His nose was 7 feet long."
  expect evidence(:just_lied, scene) == "He hadn’t said anything yet."

  later = Scene { ..scene, previous: Remark { statement: :exactly(0, :crow), was_true: false } }
  expect evidence(:just_told_truth, later) == "He had just lied."
  expect evidence(:just_mentioned_nose, later) == "He had just said “There are no crows.”"
}
