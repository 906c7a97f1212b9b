// What the puppet can say, and how it's judged.
import ./meaning

// The picture has a place for this many of each kind of thing.
pub const most_of_a_kind = 5

pub type Count = Int where 0 <= it <= most_of_a_kind
pub type Feet = Int where it >= 0

pub table Kind | singular: Str | plural: Str {
  crow         | "crow"        | "crows"
  tree         | "tree"        | "trees"
  sheep        | "sheep"       | "sheep"
  cloud        | "cloud"       | "clouds"
}

// One thing that can be said, on its own or as half of a card.
pub type Clause =
  | more(Kind, Kind)
  | same_number(Kind, Kind)
  | exactly(Count, Kind)
  | odd_number(Kind)
  | nose_longer_than(Feet)
  | nose_shorter_than(Feet)
  | nose_even
  | nose_odd
  | just_lied
  | just_told_truth
  | just_mentioned(Kind)
  | just_mentioned_nose

// All that a card says. `both` joins its halves with "and", and `either` with "or".
pub type Statement = simple(Clause) | both(Clause, Clause) | either(Clause, Clause)

// A statement that has been spoken and judged.
pub data Remark { statement: Statement, was_true: Bool }

// All that a statement can be about. It holds only the present and the past, so no statement can
// refer to the future.
pub data Scene {
  crows: Count = 0,
  trees: Count = 0,
  sheep: Count = 0,
  clouds: Count = 0,
  nose: Feet = 1,
  previous: Remark? = none,
}

pub fn Scene.count(self, kind: Kind) -> Count {
  claim if kind == :crow { result == @crows }
  claim if kind == :tree { result == @trees }
  claim if kind == :sheep { result == @sheep }
  claim if kind == :cloud { result == @clouds }

  match kind {
    :crow => @crows
    :tree => @trees
    :sheep => @sheep
    :cloud => @clouds
  }
}

pub fn Statement.is_joined(self) -> Bool { self is not :simple(_) }

pub fn Statement.clauses(self) -> List<Clause> {
  match self {
    :simple(clause) => [clause]
    :both(first, second) | :either(first, second) => [first, second]
  }
}

pub fn Statement.is_true_in(self, scene: Scene) -> Bool {
  claim result == meaning.holds(self, scene)

  match self {
    :simple(clause) => clause.is_true_in(scene)
    :both(first, second) => first.is_true_in(scene) and second.is_true_in(scene)
    :either(first, second) => first.is_true_in(scene) or second.is_true_in(scene)
  }
}

// Until he has spoken, anything that he says about his previous remark is false.
pub fn Clause.is_true_in(self, scene: Scene) -> Bool {
  claim result == meaning.clause_holds(self, scene)

  match self {
    :more(one, other) => scene.count(one) > scene.count(other)
    :same_number(one, other) => scene.count(one) == scene.count(other)
    :exactly(count, kind) => scene.count(kind) == count
    :odd_number(kind) => scene.count(kind) % 2 == 1
    :nose_longer_than(feet) => scene.nose > feet
    :nose_shorter_than(feet) => scene.nose < feet
    :nose_even => scene.nose % 2 == 0
    :nose_odd => scene.nose % 2 == 1
    :just_lied => scene.previous is some(remark) and not remark.was_true
    :just_told_truth => scene.previous is some(remark) and remark.was_true
    :just_mentioned(kind) => scene.previous is some(remark) and remark.statement.mentions(kind)
    :just_mentioned_nose => scene.previous is some(remark) and remark.statement.mentions_nose()
  }
}

fn Statement.mentions(self, kind: Kind) -> Bool { @clauses().any(clause => clause.mentions(kind)) }

fn Statement.mentions_nose(self) -> Bool { @clauses().any(clause => clause.mentions_nose()) }

fn Clause.mentions(self, kind: Kind) -> Bool {
  match self {
    :more(one, other) | :same_number(one, other) => kind == one or kind == other
    :exactly(_, named) | :odd_number(named) | :just_mentioned(named) => kind == named
    else => false
  }
}

fn Clause.mentions_nose(self) -> Bool {
  self is :nose_longer_than(_)
    | :nose_shorter_than(_)
    | :nose_even
    | :nose_odd
    | :just_mentioned_nose
}
