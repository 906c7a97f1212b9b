// The ravines by number: first the story's, and then an endless road of made-up ones. A ravine's
// number is its seed, so a link to one shows everybody the same puzzle. The High Road runs apart.
import random { Rng }
import ./high_road
import ./level { Level, Sky }
import ./progress { Progress }
import ./puzzle { Card, Puzzle, Voice }
import ./ravine { Ravine }
import ./ravine_id { HighNumber, RavineId, RavineNumber, high_road_length }
import ./statement { Clause, Kind, Scene, Statement, most_of_a_kind }
import ./story
import ./tightrope { has_one_shortest_way, is_crossable_by_lies }

const owners: List<Text> = [
  "Flatterer’s", "Swindler’s", "Fox’s", "Cat’s", "Truant’s", "Showman’s", "Donkey’s", "Angler’s",
]

const landforms: List<Text> = ["Gorge", "Leap", "Gully", "Chasm", "Drop", "Rift", "Folly"]

pub fn level_of(id: RavineId) -> Level {
  claim if id is :numbered(number) { result == level_at(number) }
  claim if id is :high(_) {
    has_one_shortest_way(result.ravine) and not is_crossable_by_lies(result.ravine.puzzle)
  }

  claim result.ravine.puzzle.scene.previous is none
  claim result.ravine.puzzle.span <= 20

  match id {
    :numbered(number) => level_at(number)
    :high(number) => high_road.level_at(number)
  }
}

pub fn level_at(number: Int) -> Level {
  require number >= 1

  // He arrives with no previous remark, at a gap that the stage has room for.
  claim result.ravine.puzzle.scene.previous is none
  claim result.ravine.puzzle.span <= 20

  if number <= story.levels.size { return story.levels[number - 1] }
  Level {
    heading: "Encore: The Open Road",
    sky: Sky.all[(number - 1) % Sky.all.size],
    name: name_at(number),
    advice: "Nobody has mapped this one, and the road goes on forever. There is a way across, though. I checked.",
    ravine: invent_ravine(number),
  }
}

// The name of a ravine on the open road. Unlike its puzzle, this takes no search.
pub fn name_at(number: Int) -> Text {
  require number > story.levels.size

  "{owners[number % owners.size]} {landforms[number % landforms.size]}"
}

// The High Road's first uncrossed ravine, or H1 if there's none. `high` has that road's stars.
pub fn high_road_entrance(high: Progress) -> HighNumber {
  claim if any number in 1..=high_road_length { high.stars(number) == 0 } {
    high.stars(result) == 0 and every earlier in 1..result { high.stars(earlier) > 0 }
  } else {
    result == 1
  }

  HighNumber.of(high.first_uncrossed()) else 1
}

// Where "Next ravine" leads. `numbered` has the stars of the story and the open road.
pub fn next_after(id: RavineId, numbered: Progress) -> RavineId {
  claim if id is :numbered(number) { result == :numbered(number_after(number)) }
  claim if id is :high(number) and number < high_road_length {
    result is :high(next) and next == number + 1
  }

  // The High Road comes down at the open road's first uncrossed ravine.
  claim if id is :high(number) and number == high_road_length {
    result is :numbered(next) and next == numbered.first_uncrossed(from: 21)
  }

  match id {
    :numbered(number) => :numbered(number_after(number))
    :high(number) if HighNumber.of(number + 1) is some(next) => :high(next)
    :high(_) => :numbered(numbered.first_uncrossed(from: story.levels.size + 1))
  }
}

// Where the numbers run out, the open road comes round to its start.
pub fn number_after(number: RavineNumber) -> RavineNumber {
  claim if RavineNumber.of(number + 1) is some(next) { result == next }

  // He's never sent back into the story, or over the same ravine again.
  claim result != number and (result > number or result > story.levels.size)

  RavineNumber.of(number + 1) else story.levels.size + 1
}

// Tries puzzles until one fits the stage and takes some thought.
fn invent_ravine(seed: Int) -> Ravine {
  var rng = random.new(seed)
  loop {
    puzzle = Puzzle {
      span: rng.between(7, 20),
      scene: invent_scene(edit rng),
      cards: invent_cards(edit rng),
    }

    if Ravine.from(puzzle) is some(ravine) and ravine.fewest >= 4 { return ravine }
  }
}

fn invent_scene(edit rng: Rng) -> Scene {
  Scene {
    crows: rng.between(2, most_of_a_kind),
    trees: rng.between(1, most_of_a_kind),
    sheep: rng.between(1, most_of_a_kind),
    clouds: rng.between(1, most_of_a_kind),
  }
}

// There are two cards each about the scenery, the nose and the previous remark.
fn invent_cards(edit rng: Rng) -> List<Card> {
  kinds = rng.sample([Kind.tree, Kind.sheep, Kind.cloud], 2)
  count = rng.between(1, most_of_a_kind)
  length = rng.between(3, 12)
  choices: List<List<Clause>> = [
    [:more(:crow, kinds[0]), :same_number(:crow, kinds[0]), :odd_number(:crow)],
    [:more(kinds[1], kinds[0]), :exactly(count, kinds[1]), :odd_number(kinds[1])],
    [:nose_longer_than(length), :nose_shorter_than(length)],
    [:nose_even, :nose_odd],
    [:just_lied, :just_told_truth],
    [:just_mentioned(:crow), :just_mentioned(kinds[1]), :just_mentioned_nose],
  ]

  var cards = List<Card>()
  for options in choices {
    statement = Statement.simple(options[rng.below(options.size)])
    mark = rng.between(1, 8)
    voice: Voice = if rng.below(5) == 0 { :shouted } else { :spoken }
    cards.push(Card { statement, mark, voice })
  }

  rng.shuffle(edit cards)
  cards
}
