import ./reader { Heard, Sight }
import ./statement { Remark }

expect clause_words(:more(:crow, :tree)) == "There are more crows than trees"
expect clause_words(:same_number(:sheep, :cloud)) == "The sheep and clouds are equal in number"
expect clause_words(:exactly(0, :crow)) == "There are no crows"
expect clause_words(:exactly(1, :cloud)) == "There is exactly 1 cloud"
expect clause_words(:exactly(4, :sheep)) == "There are exactly 4 sheep"
expect clause_words(:odd_number(:tree)) == "The number of trees is odd"
expect clause_words(:nose_longer_than(1)) == "My nose is longer than 1 foot"
expect clause_words(:nose_shorter_than(6)) == "My nose is shorter than 6 feet"
expect clause_words(:nose_longer_than(1000)) == "My nose is longer than 1,000 feet"
expect clause_words(:nose_even) == "My nose is an even number of feet"
expect clause_words(:nose_odd) == "My nose is an odd number of feet"
expect clause_words(:just_lied) == "I just told a lie"
expect clause_words(:just_told_truth) == "I just told the truth"
expect clause_words(:just_mentioned(:crow)) == "I just mentioned the crows"
expect clause_words(:just_mentioned_nose) == "I just mentioned my nose"

test words {
  :both(:exactly(2, :cloud), :nose_longer_than(4)) => "There are exactly 2 clouds, and my nose is longer than 4 feet"
  :either(:just_told_truth, :exactly(2, :crow))    => "I just told the truth, or there are exactly 2 crows"
  :both(:odd_number(:sheep), :just_lied)           => "The number of sheep is odd, and I just told a lie"
}

test "he has mentioned a thing just when its name was among his words" (said: Remark, kind: Kind) {
  scene = Scene { previous: said }
  sentence = words(said.statement)
  expect Clause.just_mentioned(kind).is_true_in(scene) == sentence.contains(kind.singular)
  expect Clause.just_mentioned_nose.is_true_in(scene) == sentence.contains("nose")
}

test "the evidence gives the facts that the statement is about" {
  scene = Scene { crows: 1, trees: 4, nose: 7 }
  expect facts(:more(:crow, :tree), scene) == "He could see 1 crow and 4 trees."
  expect facts(:exactly(3, :sheep), scene) == "He could see 0 sheep."
  expect facts(:nose_longer_than(2), scene) == "His nose was 7 feet long."
  expect facts(:just_lied, scene) == "He hadn’t said anything yet."

  later = Scene {
    ..scene,
    previous: Remark { statement: :simple(:exactly(0, :crow)), was_true: false },
  }

  expect facts(:just_told_truth, later) == "He had just lied."
  expect facts(:just_mentioned_nose, later) == "He had just said “There are no crows.”"
}

fn expect_reader_agrees(card: Card, scene: Scene) {
  counts: List<(Text, Int)> = [
    ("crows", scene.crows),
    ("trees", scene.trees),
    ("sheep", scene.sheep),
    ("clouds", scene.clouds),
  ]
  previous = scene.previous.map(remark => Heard {
    sentence: "{words(remark.statement)}.",
    was_true: remark.was_true,
  })

  sight = Sight { counts: Map.of(counts, pair => pair), nose: scene.nose, previous }
  expect sight.believes(sentence(card)) == card.statement.is_true_in(scene)
  expect sight.reasons(sentence(card)) == evidence(card.statement, scene)
}

// This also meets any kind of statement that's added later.
test "any card is judged as its words say, and for the reason given" (card: Card, scene: Scene) {
  expect_reader_agrees(card, scene)
  expect sentence(card).ends_with(match card.voice {
    :spoken => "."
    :shouted => "!"
    :sung => " ♪"
  })
}

fn about_scenery() -> List<Clause> {
  var clauses = List<Clause>()
  for one in Kind.all {
    clauses.push(:odd_number(one))
    for count in 0..=5 { clauses.push(:exactly(count, one)) }
    for other in Kind.all {
      clauses.append([:more(one, other), :same_number(one, other)])
    }
  }

  clauses
}

fn about_nose() -> List<Clause> {
  var clauses: List<Clause> = [:nose_even, :nose_odd]
  for length in 0..=20 {
    clauses.append([:nose_longer_than(length), :nose_shorter_than(length)])
  }

  clauses
}

fn about_previous() -> List<Clause> {
  var clauses: List<Clause> = [:just_lied, :just_told_truth, :just_mentioned_nose]
  for kind in Kind.all { clauses.push(:just_mentioned(kind)) }

  clauses
}

fn expect_all_agree(clauses: [Clause], scene: Scene) {
  for clause in clauses {
    expect_reader_agrees(Card { statement: :simple(clause), mark: 1 }, scene)
  }
}

test "words and verdict agree about all the scenery that there can be" {
  scene = Scene { crows: each(0..6), trees: each(0..6), sheep: each(0..6), clouds: each(0..6) }
  expect_all_agree(about_scenery(), scene)
}

test "words and verdict agree about every nose that seven lies could grow" {
  expect_all_agree(about_nose(), Scene { nose: each(0..65) })
}

test "words and verdict agree about every previous remark, and about none" {
  expect_all_agree(about_previous(), Scene {})
  for clause in about_scenery() + about_nose() + about_previous() {
    statement = Statement.simple(clause)
    for was_true in [false, true] {
      expect_all_agree(about_previous(), Scene { previous: Remark { statement, was_true } })
    }
  }
}

test "words and verdict agree about any two clauses that are joined, as a card or as the remark before" {
  all = about_scenery() + about_nose() + about_previous()
  scene = Scene { crows: 3, trees: 2, sheep: 2, clouds: 0, nose: 5 }
  first = all[each(0..all.size)]
  for second in all {
    for statement in [Statement.both(first, second), Statement.either(first, second)] {
      expect_reader_agrees(Card { statement, mark: 1 }, scene)
      expect_all_agree(about_previous(), Scene { previous: Remark { statement, was_true: true } })
    }
  }
}
