// The endless road of made-up ravines that follows the story. A ravine's number is its seed, so a
// link to one shows everybody the same puzzle.
import random { Rng }
import ./level { Level, Sky }
import ./puzzle { Card, Puzzle, Voice }
import ./ravine { Ravine }
import ./statement { Clause, Kind, Scene, Statement, most_of_a_kind }
import ./story

pub const first_number = story.levels.size + 1

const owners: List<Text> = [
  "Flatterer’s", "Swindler’s", "Fox’s", "Cat’s", "Truant’s", "Showman’s", "Donkey’s", "Angler’s",
]

const landforms: List<Text> = ["Gorge", "Leap", "Gully", "Chasm", "Drop", "Rift", "Folly"]

pub fn invented_level(number: Int) -> Level {
  require number >= first_number
  claim result.ravine.puzzle.scene.previous is none
  claim result.ravine.puzzle.span <= 20

  Level {
    billing: :open_road,
    sky: Sky.all[(number - 1) % Sky.all.size],
    name: name_at(number),
    advice: "Nobody has mapped this one, and the road goes on forever. There is a way across, though. I checked.",
    ravine: invent_ravine(number),
  }
}

// Unlike a ravine's puzzle, its name takes no search.
pub fn name_at(number: Int) -> Text {
  require number >= first_number

  "{owners[number % owners.size]} {landforms[number % landforms.size]}"
}

// Tries puzzles until one fits the stage and takes some thought.
fn invent_ravine(seed: Int) -> Ravine {
  var rng = random.new(seed)
  loop {
    puzzle = Puzzle {
      span: rng.between(7, 20),
      scene: invent_scene(edit rng),
      cards: invent_cards(edit rng),
    }

    if Ravine.from(puzzle) is some(ravine) and ravine.fewest >= 4 { return ravine }
  }
}

fn invent_scene(edit rng: Rng) -> Scene {
  Scene {
    crows: rng.between(2, most_of_a_kind),
    trees: rng.between(1, most_of_a_kind),
    sheep: rng.between(1, most_of_a_kind),
    clouds: rng.between(1, most_of_a_kind),
  }
}

// There are two cards each about the scenery, the nose and the previous remark.
fn invent_cards(edit rng: Rng) -> List<Card> {
  kinds = rng.sample([Kind.tree, Kind.sheep, Kind.cloud], 2)
  count = rng.between(1, most_of_a_kind)
  length = rng.between(3, 12)
  choices: List<List<Clause>> = [
    [:more(:crow, kinds[0]), :same_number(:crow, kinds[0]), :odd_number(:crow)],
    [:more(kinds[1], kinds[0]), :exactly(count, kinds[1]), :odd_number(kinds[1])],
    [:nose_longer_than(length), :nose_shorter_than(length)],
    [:nose_even, :nose_odd],
    [:just_lied, :just_told_truth],
    [:just_mentioned(:crow), :just_mentioned(kinds[1]), :just_mentioned_nose],
  ]

  var cards = List<Card>()
  for options in choices {
    statement = Statement.simple(options[rng.below(options.size)])
    mark = rng.between(1, 8)
    voice: Voice = if rng.below(5) == 0 { :shouted } else { :spoken }
    cards.push(Card { statement, mark, voice })
  }

  rng.shuffle(edit cards)
  cards
}
