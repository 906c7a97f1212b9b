// What each statement means, which is what the judging in statement.stet is proved against. Keep
// the two apart: if they shared a helper, one slip would change both.
import ./statement { Clause, Count, Feet, Kind, Scene, Statement }

pub spec fn holds(statement: Statement, scene: Scene) -> Bool {
  match statement {
    :simple(clause) => clause_holds(clause, scene)
    :both(first, second) => true_halves(first, second, scene) == 2
    :either(first, second) => true_halves(first, second, scene) >= 1
  }
}

spec fn true_halves(first: Clause, second: Clause, scene: Scene) -> Int {
  Int(clause_holds(first, scene)) + Int(clause_holds(second, scene))
}

pub spec fn clause_holds(clause: Clause, scene: Scene) -> Bool {
  verdict = scene.previous?.was_true
  match clause {
    :more(one, other) => how_many(one, scene) - how_many(other, scene) >= 1
    :same_number(one, other) => how_many(one, scene) - how_many(other, scene) == 0
    :exactly(count, kind) => how_many(kind, scene) == count
    :odd_number(kind) => not is_even(how_many(kind, scene))
    :nose_longer_than(feet) => scene.nose - feet >= 1
    :nose_shorter_than(feet) => feet - scene.nose >= 1
    :nose_even => is_even(scene.nose)
    :nose_odd => not is_even(scene.nose)
    :just_lied => verdict == false
    :just_told_truth => verdict == true
    :just_mentioned(kind) => any said in just_said(scene) { names(said, kind) }
    :just_mentioned_nose => any said in just_said(scene) { names_nose(said) }
  }
}

spec fn just_said(scene: Scene) -> List<Clause> {
  match scene.previous?.statement {
    none => []
    some(:simple(clause)) => [clause]
    some(:both(first, second) | :either(first, second)) => [first, second]
  }
}

spec fn how_many(kind: Kind, scene: Scene) -> Int {
  match kind {
    :crow => scene.crows
    :tree => scene.trees
    :sheep => scene.sheep
    :cloud => scene.clouds
  }
}

spec fn is_even(number: Int) -> Bool { number / 2 * 2 == number }

// These two have no `else`, so that a new kind of clause has to say what it names.
spec fn names(clause: Clause, kind: Kind) -> Bool {
  match clause {
    :more(one, other) | :same_number(one, other) => one == kind or other == kind
    :exactly(_, one) | :odd_number(one) | :just_mentioned(one) => one == kind
    :nose_longer_than(_) | :nose_shorter_than(_) | :nose_even | :nose_odd => false
    :just_lied | :just_told_truth | :just_mentioned_nose => false
  }
}

spec fn names_nose(clause: Clause) -> Bool {
  match clause {
    :nose_longer_than(_) | :nose_shorter_than(_) | :nose_even | :nose_odd => true
    :just_mentioned_nose => true
    :more(_, _) | :same_number(_, _) | :exactly(_, _) | :odd_number(_) => false
    :just_lied | :just_told_truth | :just_mentioned(_) => false
  }
}

// A player can reason from one verdict to another in these ways, and never be caught out. They
// don't use `holds`, so they check it as well as the code.
pub proof fn verdicts_agree(scene: Scene, one: Kind, other: Kind, count: Count, feet: Feet) {
  // Of each of these sets of alternatives, just one is true.
  claim score(:more(one, other), scene)
      + score(:same_number(one, other), scene)
      + score(:more(other, one), scene)
    == 1
  claim score(:nose_even, scene) + score(:nose_odd, scene) == 1
  claim score(:nose_longer_than(feet), scene) + score(:nose_shorter_than(feet), scene)
    == if scene.nose == feet { 0 } else { 1 }
  claim score(:just_lied, scene) + score(:just_told_truth, scene)
    == if scene.previous is none { 0 } else { 1 }

  // Two kinds are equal in number just when the same count is right for both.
  claim if Clause.exactly(count, one).is_true_in(scene) {
    score(:same_number(one, other), scene) == score(:exactly(count, other), scene)
  }

  // He can't have mentioned anything before he has spoken.
  claim if scene.previous is none {
    score(:just_mentioned(one), scene) + score(:just_mentioned_nose, scene) == 0
  }
}

// A card's verdict never contradicts those of its halves, which the transcript shows beside it.
pub proof fn halves_agree(scene: Scene, first: Clause, second: Clause) {
  spec (one, other) = (score(first, scene), score(second, scene))
  claim Int(Statement.simple(first).is_true_in(scene)) == one
  claim Int(Statement.both(first, second).is_true_in(scene)) == min(one, other)
  claim Int(Statement.either(first, second).is_true_in(scene)) == max(one, other)
}

spec fn score(clause: Clause, scene: Scene) -> Int { Int(clause.is_true_in(scene)) }
