import ./puzzle { Puzzle, Voice }
import ./statement { Clause, Statement }

expect [1, 20, 21].map(number => level_of(:numbered(number)).name)
  == ["Fibber’s Ditch", "The Whopper", "Showman’s Gorge"]

// Shared links and saved stars both go by number, so a ravine that's been published has to stay as
// it is. If this fails, mend the story or the generator, and leave the file alone.
const published: [u8] = embed "golden/ravines.txt"

test "each number still has the ravine that it was published with" {
  set_time_limit(120s)
  far_along = [1883, 1_000_000, 2.pow(32) + 21, 2.pow(53) + 1, Int.max_value() - 1]
  numbers = List.filled_by(120, i => i + 1) + far_along
  text = published.utf8_lossy()
  lines = text.lines()
  expect lines.size == numbers.size
  for i, number in numbers { expect summary(:numbered(number)) == lines[i] }
}

const published_high_road: [u8] = embed "golden/high_road.txt"

test "and so does each of H1 to H30" {
  text = published_high_road.utf8_lossy()
  expect List.filled_by(30, i => summary(:high(i + 1))).join("\n") == text.trim()
}

// This doesn't use a card's words, so that they can be improved without touching the file.
fn summary(id: RavineId) -> Text {
  level = level_of(id)
  Puzzle { span, scene, cards } = level.ravine.puzzle
  scenery = "{scene.crows} {scene.trees} {scene.sheep} {scene.clouds}"
  offers = cards.map(card => "{shorthand(card.statement)}{sign(card.voice)} {card.mark}")
  "{id.label()} {level.name} | {scene.nose} to {span} | {scenery} | {offers.join(", ")}"
}

table sign(voice: Voice) -> Str {
  :spoken  => ""
  :shouted => "!"
  :sung    => "~"
}

fn shorthand(statement: Statement) -> Text {
  statement.clauses()
    .map(clause_shorthand)
    .join(if statement is :both(_, _) { " and " } else { " or " })
}

fn clause_shorthand(clause: Clause) -> Text {
  match clause {
    :more(one, other) => "{one.name}>{other.name}"
    :same_number(one, other) => "{one.name}={other.name}"
    :exactly(count, kind) => "{kind.name}={count}"
    :odd_number(kind) => "{kind.name}-odd"
    :nose_longer_than(length) => "nose>{length}"
    :nose_shorter_than(length) => "nose<{length}"
    :nose_even => "nose-even"
    :nose_odd => "nose-odd"
    :just_lied => "said-lie"
    :just_told_truth => "said-truth"
    :just_mentioned(kind) => "said-{kind.name}"
    :just_mentioned_nose => "said-nose"
  }
}

fn crossing(numbers: [Int]) -> Progress {
  Progress { best: Map.of(numbers, number => (number, 1)) }
}

test "the High Road is entered at its first uncrossed ravine, or at H1 once all are crossed" {
  expect high_road_entrance(crossing([])) == 1
  expect high_road_entrance(crossing([2, 1, 4])) == 3
  expect high_road_entrance(crossing(List.filled_by(29, i => i + 1))) == 30
  expect high_road_entrance(crossing(List.filled_by(30, i => i + 1))) == 1
}

test "H30 leads to the open road, even if the story is unfinished" {
  expect next_after(:high(30), crossing([])) == :numbered(21)
  expect next_after(:high(30), crossing([21, 22, 24])) == :numbered(23)
}
