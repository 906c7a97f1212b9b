// A player who judges a sentence by its English alone. It imports none of the game, so that a
// card's words can't change without it noticing.

// All that the player has to go on. `counts` is keyed by the plural of each thing's name.
pub data Sight { counts: Map<Text, Int>, nose: Int, previous: Heard? = none }
pub data Heard { sentence: Text, was_true: Bool }

// It knows only sentences about the present and the past, and fails the test at any other.
pub fn Sight.believes(self, sentence: Str) -> Bool {
  if halves(sentence, ", and ") is some((first, second)) {
    return @believes(first) and @believes(second)
  }

  if halves(sentence, ", or ") is some((first, second)) {
    return @believes(first) or @believes(second)
  }

  match words_in(sentence) {
    ["There", "are", "more", one, "than", other] => @count(one) > @count(other)
    ["The", one, "and", other, "are", "equal", "in", "number"] => @count(one) == @count(other)
    ["There", "are", "no", things] => @count(things) == 0
    ["There", "is", "exactly", "1", thing] => @count(plural(thing)) == 1
    ["There", "are", "exactly", count, things] => @count(things) == number(count)
    ["The", "number", "of", things, "is", "odd"] => @count(things) % 2 == 1
    ["My", "nose", "is", "longer", "than", length, "foot" | "feet"] => @nose > number(length)
    ["My", "nose", "is", "shorter", "than", length, "foot" | "feet"] => @nose < number(length)
    ["My", "nose", "is", "an", "even", "number", "of", "feet"] => @nose % 2 == 0
    ["My", "nose", "is", "an", "odd", "number", "of", "feet"] => @nose % 2 == 1
    ["I", "just", "told", "a", "lie"] => @previous?.was_true == false
    ["I", "just", "told", "the", "truth"] => @previous?.was_true == true
    ["I", "just", "mentioned", "the", things] if @counts.has(things) =>
      @previous is some(heard) and @things_in(heard.sentence).has(things)
    ["I", "just", "mentioned", "my", "nose"] =>
      @previous is some(heard) and words_in(heard.sentence).has("nose")
    else => panic("the reader doesn't understand “{sentence}”")
  }
}

// The two sides of a joint, each as a sentence of its own.
fn halves(sentence: Str, joint: Str) -> (Text, Text)? {
  (first, some(second)) = sentence.cut_text(joint) else return none
  ("{first}.", second[..1].upper_ascii() + second[1..])
}

// What the player would give for a verdict, with a line for each half of a joined sentence.
pub fn Sight.reasons(self, sentence: Str) -> List<Text> {
  (first, second) =
    halves(sentence, ", and ") else halves(sentence, ", or ") else return [@reason(sentence)]
  [
    "First half {@believes(first)}: {@reason(first)}",
    "Second half {@believes(second)}: {@reason(second)}",
  ]
}

fn Sight.reason(self, sentence: Str) -> Text {
  if sentence.starts_with("My nose") {
    return "His nose was {@nose.with_commas()} {if @nose == 1 { "foot" } else { "feet" }} long."
  }

  if sentence.starts_with("I just") {
    heard = @previous else return "He hadn’t said anything yet."
    if sentence.contains("mentioned") {
      return "He had just said “{without_ending(heard.sentence)}.”"
    }

    return if heard.was_true { "He had just told the truth." } else { "He had just lied." }
  }

  "He could see {@things_in(sentence).map(things => @tally(things)).join(" and ")}."
}

pub fn Sight.count(self, things: Str) -> Int {
  @counts.get(things) else panic("what are {things}?")
}

// Such as "1 crow" or "3 trees".
fn Sight.tally(self, things: Str) -> Text {
  count = @count(things)
  "{count} {if count == 1 { things.strip_suffix("s") else things } else { things }}"
}

fn Sight.things_in(self, sentence: Str) -> List<Text> {
  words_in(sentence).map(word => plural(word)).filter(word => @counts.has(word))
}

fn plural(word: Str) -> Text {
  if word == "sheep" or word.ends_with("s") { word } else { "{word}s" }
}

fn number(word: Str) -> Int {
  word.replace(",", "").to_int() else panic("{word} isn't a number")
}

fn words_in(sentence: Str) -> List<Str> {
  without_ending(sentence).split(' ').list().map(word => word.strip_suffix(",") else word)
}

fn without_ending(sentence: Str) -> Str {
  sentence.strip_suffix(" ♪") else sentence[..sentence.size - 1]
}
