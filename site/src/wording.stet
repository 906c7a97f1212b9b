// Statements in English, and the evidence that settles them.
import ./puzzle { Card, Voice }
import ./statement { Clause, Kind, Scene, Statement }

pub fn feet(length: Int) -> Text { length.with_noun("foot", "feet") }

pub fn sentence(card: Card) -> Text { words(card.statement) + ending(card.voice) }

table ending(voice: Voice) -> Str {
  :spoken  => "."
  :shouted => "!"
  :sung    => " ♪"
}

// The statement as a sentence, without its closing punctuation.
pub fn words(statement: Statement) -> Text {
  match statement {
    :simple(clause) => clause_words(clause)
    :both(first, second) => "{clause_words(first)}, and {mid_sentence(clause_words(second))}"
    :either(first, second) => "{clause_words(first)}, or {mid_sentence(clause_words(second))}"
  }
}

fn mid_sentence(text: Str) -> Text {
  if text.starts_with("I ") { text } else { text[..1].lower_ascii() + text[1..] }
}

fn clause_words(clause: Clause) -> Text {
  match clause {
    :more(one, other) => "There are more {one.plural} than {other.plural}"
    :same_number(one, other) => "The {one.plural} and {other.plural} are equal in number"
    :exactly(0, kind) => "There are no {kind.plural}"
    :exactly(1, kind) => "There is exactly 1 {kind.singular}"
    :exactly(count, kind) => "There are exactly {count} {kind.plural}"
    :odd_number(kind) => "The number of {kind.plural} is odd"
    :nose_longer_than(length) => "My nose is longer than {feet(length)}"
    :nose_shorter_than(length) => "My nose is shorter than {feet(length)}"
    :nose_even => "My nose is an even number of feet"
    :nose_odd => "My nose is an odd number of feet"
    :just_lied => "I just told a lie"
    :just_told_truth => "I just told the truth"
    :just_mentioned(kind) => "I just mentioned the {kind.plural}"
    :just_mentioned_nose => "I just mentioned my nose"
  }
}

// What made the statement true or false in the scene that it was spoken in, with a line for each
// half.
pub fn evidence(statement: Statement, scene: Scene) -> List<Text> {
  match statement {
    :simple(clause) => [facts(clause, scene)]
    :both(first, second) | :either(first, second) => [
      half_evidence("First", first, scene),
      half_evidence("Second", second, scene),
    ]
  }
}

fn half_evidence(which: Str, half: Clause, scene: Scene) -> Text {
  "{which} half {if half.is_true_in(scene) { "true" } else { "false" }}: {facts(half, scene)}"
}

fn facts(clause: Clause, scene: Scene) -> Text {
  match clause {
    :more(one, other) | :same_number(one, other) =>
      "He could see {counted(one, scene)} and {counted(other, scene)}."
    :exactly(_, kind) | :odd_number(kind) => "He could see {counted(kind, scene)}."
    :nose_longer_than(_) | :nose_shorter_than(_) | :nose_even | :nose_odd =>
      "His nose was {feet(scene.nose)} long."
    :just_lied | :just_told_truth => {
      remark = scene.previous else return nothing_said
      if remark.was_true { "He had just told the truth." } else { "He had just lied." }
    }
    :just_mentioned(_) | :just_mentioned_nose => {
      remark = scene.previous else return nothing_said
      "He had just said “{words(remark.statement)}.”"
    }
  }
}

const nothing_said = "He hadn’t said anything yet."

pub fn counted(kind: Kind, scene: Scene) -> Text {
  Int(scene.count(kind)).with_noun(kind.singular, kind.plural)
}
