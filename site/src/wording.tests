import ./reader { Heard, Sight }
import ./statement { Remark }

expect words(:more(:crow, :tree)) == "There are more crows than trees"
expect words(:same_number(:sheep, :cloud)) == "The sheep and clouds are equal in number"
expect words(:exactly(0, :crow)) == "There are no crows"
expect words(:exactly(1, :cloud)) == "There is exactly 1 cloud"
expect words(:exactly(4, :sheep)) == "There are exactly 4 sheep"
expect words(:odd_number(:tree)) == "The number of trees is odd"
expect words(:nose_longer_than(1)) == "My nose is longer than 1 foot"
expect words(:nose_shorter_than(6)) == "My nose is shorter than 6 feet"
expect words(:nose_longer_than(1000)) == "My nose is longer than 1,000 feet"
expect words(:nose_even) == "My nose is an even number of feet"
expect words(:nose_odd) == "My nose is an odd number of feet"
expect words(:just_lied) == "I just told a lie"
expect words(:just_told_truth) == "I just told the truth"
expect words(:just_mentioned(:crow)) == "I just mentioned the crows"
expect words(:just_mentioned_nose) == "I just mentioned my nose"

test "he has mentioned a thing just when its name was among his words" (said: Remark, kind: Kind) {
  scene = Scene { previous: said }
  sentence = words(said.statement)
  expect Statement.just_mentioned(kind).is_true_in(scene) == sentence.contains(kind.singular)
  expect Statement.just_mentioned_nose.is_true_in(scene) == sentence.contains("nose")
}

test "the evidence gives the facts that the statement is about" {
  scene = Scene { crows: 1, trees: 4, nose: 7 }
  expect evidence(:more(:crow, :tree), scene) == "He could see 1 crow and 4 trees."
  expect evidence(:exactly(3, :sheep), scene) == "He could see 0 sheep."
  expect evidence(:nose_longer_than(2), scene) == "His nose was 7 feet long."
  expect evidence(:just_lied, scene) == "He hadn’t said anything yet."

  later = Scene { ..scene, previous: Remark { statement: :exactly(0, :crow), was_true: false } }
  expect evidence(:just_told_truth, later) == "He had just lied."
  expect evidence(:just_mentioned_nose, later) == "He had just said “There are no crows.”"
}

fn expect_reader_agrees(card: Card, scene: Scene) {
  counts: List<(Text, Int)> = [
    ("crows", scene.crows),
    ("trees", scene.trees),
    ("sheep", scene.sheep),
    ("clouds", scene.clouds),
  ]
  previous = scene.previous.map(remark => Heard {
    sentence: "{words(remark.statement)}.",
    was_true: remark.was_true,
  })

  sight = Sight { counts: Map.of(counts, pair => pair), nose: scene.nose, previous }
  expect sight.believes(sentence(card)) == card.statement.is_true_in(scene)
  expect sight.reason(sentence(card)) == evidence(card.statement, scene)
}

// This also meets any kind of statement that's added later.
test "any card is judged as its words say, and for the reason given" (card: Card, scene: Scene) {
  expect_reader_agrees(card, scene)
  expect sentence(card).ends_with(match card.voice {
    :spoken => "."
    :shouted => "!"
    :sung => " ♪"
  })
}

fn about_scenery() -> List<Statement> {
  var statements = List<Statement>()
  for one in Kind.all {
    statements.push(:odd_number(one))
    for count in 0..=5 { statements.push(:exactly(count, one)) }
    for other in Kind.all {
      statements.append([:more(one, other), :same_number(one, other)])
    }
  }

  statements
}

fn about_nose() -> List<Statement> {
  var statements: List<Statement> = [:nose_even, :nose_odd]
  for length in 0..=20 {
    statements.append([:nose_longer_than(length), :nose_shorter_than(length)])
  }

  statements
}

fn about_previous() -> List<Statement> {
  var statements: List<Statement> = [:just_lied, :just_told_truth, :just_mentioned_nose]
  for kind in Kind.all { statements.push(:just_mentioned(kind)) }

  statements
}

fn expect_all_agree(statements: [Statement], scene: Scene) {
  for statement in statements { expect_reader_agrees(Card { statement, mark: 1 }, scene) }
}

test "words and verdict agree about all the scenery that there can be" {
  scene = Scene { crows: each(0..6), trees: each(0..6), sheep: each(0..6), clouds: each(0..6) }
  expect_all_agree(about_scenery(), scene)
}

test "words and verdict agree about every nose that seven lies could grow" {
  expect_all_agree(about_nose(), Scene { nose: each(0..65) })
}

test "words and verdict agree about every previous remark, and about none" {
  expect_all_agree(about_previous(), Scene {})
  for statement in about_scenery() + about_nose() + about_previous() {
    for was_true in [false, true] {
      expect_all_agree(about_previous(), Scene { previous: Remark { statement, was_true } })
    }
  }
}
