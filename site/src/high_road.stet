// The High Road's ravines. Like the story's, they're solved while the page is built, so one that
// was too easy would stop the build.
import ./level { Level, Sky }
import ./puzzle { Card, Mark, Puzzle }
import ./ravine { Ravine }
import ./ravine_id { HighNumber }
import ./statement { Feet, Scene, Statement }
import ./tightrope { Tightrope }

const tightropes: List<Tightrope> = [
  level(
    :morning,
    "Ampersand Pass",
    "A card with “and” is true only if both its halves are. One false half makes a lie of the lot.",
    span: 6,
    scene: Scene { crows: 3, trees: 2, sheep: 1, clouds: 2 },
    cards: [
      spoken(:simple(:exactly(1, :tree)), 7),
      spoken(:both(:exactly(2, :cloud), :nose_longer_than(4)), 1),
      spoken(:both(:more(:crow, :tree), :exactly(0, :sheep)), 8),
      spoken(:simple(:just_told_truth), 2),
    ],
  ),
  level(
    :morning,
    "Ditherer’s Fork",
    "A card with “or” is true if either half is, or both. It mentions whatever either half does.",
    span: 9,
    scene: Scene { crows: 2, trees: 4, sheep: 3, clouds: 1 },
    cards: [
      shouted(:either(:just_told_truth, :exactly(2, :crow)), 1),
      spoken(:either(:exactly(0, :tree), :nose_odd), 4),
      spoken(:simple(:just_mentioned_nose), 5),
      spoken(:simple(:exactly(2, :crow)), 2),
    ],
  ),
  level(
    :morning,
    "Yodeler’s Ledge",
    "A green card is sung. Once it has been judged, one more sheep comes to listen, up to five.",
    span: 8,
    scene: Scene { crows: 1, trees: 3, sheep: 4, clouds: 2 },
    cards: [
      sung(:simple(:nose_shorter_than(4)), 6),
      spoken(:both(:odd_number(:sheep), :just_lied), 4),
      sung(:simple(:exactly(5, :sheep)), 5),
      spoken(:simple(:exactly(4, :sheep)), 7),
    ],
  ),
]

pub fn level_at(number: HighNumber) -> Level { tightropes[number - 1].level() }

fn level(
  sky: Sky,
  name: Str,
  advice: Str,
  span: Feet,
  scene: Scene,
  cards: List<Card>,
) -> Tightrope {
  ravine = Ravine.from(Puzzle { span, scene, cards }) else panic("{name} can't be spanned")
  Tightrope.from(Level { heading: "The High Road", sky, name, advice, ravine })
    else panic("{name} is too easy")
}

fn spoken(statement: Statement, mark: Mark) -> Card { Card { statement, mark } }

fn shouted(statement: Statement, mark: Mark) -> Card { Card { statement, mark, voice: :shouted } }

fn sung(statement: Statement, mark: Mark) -> Card { Card { statement, mark, voice: :sung } }
