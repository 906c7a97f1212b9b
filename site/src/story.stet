// The twenty ravines between the puppet and home. They're solved while the page is built, so one
// that had no answer would stop the build.
import ./level { Act, Level, shouted, spoken }
import ./puzzle { Card, Puzzle }
import ./ravine { Ravine }
import ./statement { Feet, Scene }

pub const levels: List<Level> = [
  story_level(
    :one,
    "Fibber’s Ditch",
    "Every lie makes your nose longer, by the length on its card. Wait for a false one and say it, until your nose fits the gap exactly.",
    span: 6,
    scene: Scene { crows: 2, trees: 3, sheep: 1, clouds: 2 },
    cards: [
      spoken(:simple(:more(:crow, :tree)), 3),
      spoken(:simple(:exactly(3, :tree)), 1),
      spoken(:simple(:exactly(0, :sheep)), 2),
    ],
  ),
  story_level(
    :one,
    "Honest Hollow",
    "Too long is no better than too short. Luckily, a truth takes its length away.",
    span: 5,
    scene: Scene { crows: 4, trees: 2, sheep: 3, clouds: 1 },
    cards: [
      spoken(:simple(:more(:tree, :crow)), 3),
      spoken(:simple(:exactly(4, :crow)), 2),
      spoken(:simple(:more(:cloud, :sheep)), 6),
    ],
  ),
  story_level(
    :one,
    "Shepherd’s Leap",
    "Each card can be said only once. Stop the line whenever you want to think.",
    span: 8,
    scene: Scene { crows: 3, trees: 2, sheep: 4, clouds: 1 },
    cards: [
      spoken(:simple(:more(:crow, :tree)), 1),
      spoken(:simple(:more(:cloud, :sheep)), 5),
      spoken(:simple(:exactly(3, :sheep)), 4),
      spoken(:simple(:same_number(:crow, :tree)), 6),
      spoken(:simple(:exactly(1, :cloud)), 2),
    ],
  ),
  story_level(
    :one,
    "Oddment Gully",
    "A truth can’t take more nose than you have, so it matters when you tell one.",
    span: 9,
    scene: Scene { crows: 2, trees: 5, sheep: 3, clouds: 3 },
    cards: [
      spoken(:simple(:same_number(:sheep, :cloud)), 5),
      spoken(:simple(:odd_number(:crow)), 1),
      spoken(:simple(:more(:sheep, :tree)), 4),
      spoken(:simple(:odd_number(:tree)), 2),
      spoken(:simple(:exactly(4, :tree)), 6),
    ],
  ),
  story_level(
    :two,
    "Boaster’s Gap",
    "Your nose is measured just before you speak. A boast is a lie even if saying it makes it come true.",
    span: 7,
    scene: Scene { crows: 1, trees: 3, sheep: 2, clouds: 2 },
    cards: [
      spoken(:simple(:exactly(3, :cloud)), 2),
      spoken(:simple(:more(:crow, :tree)), 5),
      spoken(:simple(:nose_longer_than(2)), 4),
      spoken(:simple(:exactly(2, :sheep)), 1),
    ],
  ),
  story_level(
    :two,
    "Modesty Gorge",
    "What’s true of a short nose makes a fine lie about a long one.",
    span: 10,
    scene: Scene { crows: 4, trees: 2, sheep: 0, clouds: 3 },
    cards: [
      spoken(:simple(:nose_shorter_than(7)), 4),
      spoken(:simple(:exactly(0, :sheep)), 1),
      spoken(:simple(:more(:tree, :cloud)), 5),
      spoken(:simple(:nose_longer_than(4)), 6),
    ],
  ),
  story_level(
    :two,
    "Evens and Odds",
    "Odd or even? It can change with every word. No nose at all counts as even.",
    span: 12,
    scene: Scene { crows: 2, trees: 4, sheep: 5, clouds: 1 },
    cards: [
      spoken(:simple(:nose_even), 4),
      spoken(:simple(:nose_odd), 2),
      spoken(:simple(:more(:tree, :sheep)), 3),
      spoken(:simple(:odd_number(:sheep)), 7),
      spoken(:simple(:exactly(2, :cloud)), 5),
    ],
  ),
  story_level(
    :two,
    "Vanity Canyon",
    "Four cards about your own nose! Some would call that vain.",
    span: 14,
    scene: Scene { crows: 3, trees: 3, sheep: 1, clouds: 4 },
    cards: [
      spoken(:simple(:nose_shorter_than(9)), 7),
      spoken(:simple(:nose_even), 2),
      spoken(:simple(:same_number(:crow, :tree)), 4),
      spoken(:simple(:nose_longer_than(3)), 3),
      spoken(:simple(:nose_odd), 1),
      spoken(:simple(:more(:sheep, :cloud)), 5),
    ],
  ),
  story_level(
    :three,
    "Echo Chasm",
    "Now you may talk about your previous remark. If you haven’t made one, whatever you say of it is a lie.",
    span: 9,
    scene: Scene { crows: 2, trees: 3, sheep: 4, clouds: 2 },
    cards: [
      spoken(:simple(:just_lied), 4),
      spoken(:simple(:more(:crow, :tree)), 7),
      spoken(:simple(:exactly(4, :sheep)), 2),
      spoken(:simple(:just_told_truth), 6),
    ],
  ),
  story_level(
    :three,
    "Gossip Gulch",
    "You’ve mentioned a thing if it was named in your last remark, true or not.",
    span: 12,
    scene: Scene { crows: 5, trees: 1, sheep: 3, clouds: 2 },
    cards: [
      spoken(:simple(:just_mentioned(:crow)), 2),
      spoken(:simple(:exactly(4, :crow)), 6),
      spoken(:simple(:more(:tree, :cloud)), 7),
      spoken(:simple(:just_mentioned(:sheep)), 1),
      spoken(:simple(:odd_number(:sheep)), 3),
    ],
  ),
  story_level(
    :three,
    "Pedant’s Drop",
    "To say that you just mentioned your nose is, I’m afraid, to mention your nose.",
    span: 10,
    scene: Scene { crows: 0, trees: 4, sheep: 2, clouds: 5 },
    cards: [
      spoken(:simple(:just_lied), 4),
      spoken(:simple(:nose_longer_than(4)), 2),
      spoken(:simple(:just_mentioned_nose), 3),
      spoken(:simple(:exactly(0, :crow)), 1),
      spoken(:simple(:nose_odd), 5),
    ],
  ),
  story_level(
    :three,
    "The Confessional",
    "“I just told a lie” is true after a lie, and a lie after a truth.",
    span: 15,
    scene: Scene { crows: 3, trees: 5, sheep: 5, clouds: 2 },
    cards: [
      spoken(:simple(:just_told_truth), 1),
      spoken(:simple(:just_mentioned(:tree)), 7),
      spoken(:simple(:just_lied), 3),
      spoken(:simple(:same_number(:tree, :sheep)), 4),
      spoken(:simple(:nose_shorter_than(11)), 5),
      spoken(:simple(:nose_even), 1),
    ],
  ),
  story_level(
    :four,
    "Scarecrow Pass",
    "A dark card is shouted, and scares one crow away. It’s judged first, while the crow is still there.",
    span: 9,
    scene: Scene { crows: 3, trees: 2, sheep: 1, clouds: 2 },
    cards: [
      spoken(:simple(:more(:crow, :tree)), 2),
      shouted(:simple(:exactly(3, :sheep)), 6),
      spoken(:simple(:exactly(2, :crow)), 3),
      spoken(:simple(:same_number(:tree, :cloud)), 1),
    ],
  ),
  story_level(
    :four,
    "Hullabaloo Hole",
    "Count the crows again after every shout.",
    span: 12,
    scene: Scene { crows: 4, trees: 3, sheep: 2, clouds: 1 },
    cards: [
      shouted(:simple(:more(:crow, :tree)), 7),
      shouted(:simple(:odd_number(:crow)), 5),
      spoken(:simple(:same_number(:crow, :sheep)), 1),
      spoken(:simple(:exactly(3, :crow)), 3),
      spoken(:simple(:more(:cloud, :sheep)), 2),
    ],
  ),
  story_level(
    :four,
    "Last Crow Cleft",
    "Two crows and two shouts. You needn’t use both.",
    span: 12,
    scene: Scene { crows: 2, trees: 4, sheep: 3, clouds: 3 },
    cards: [
      spoken(:simple(:exactly(0, :crow)), 1),
      shouted(:simple(:more(:sheep, :tree)), 6),
      shouted(:simple(:nose_even), 7),
      spoken(:simple(:exactly(1, :crow)), 7),
      spoken(:simple(:just_mentioned(:crow)), 7),
      spoken(:simple(:nose_shorter_than(9)), 5),
    ],
  ),
  story_level(
    :four,
    "Uproar Rift",
    "I have never been so ashamed, or so far from the other side.",
    span: 16,
    scene: Scene { crows: 5, trees: 3, sheep: 4, clouds: 2 },
    cards: [
      shouted(:simple(:more(:crow, :sheep)), 6),
      spoken(:simple(:same_number(:crow, :tree)), 1),
      shouted(:simple(:just_lied), 6),
      spoken(:simple(:odd_number(:crow)), 5),
      spoken(:simple(:nose_longer_than(3)), 6),
      shouted(:simple(:just_told_truth), 1),
    ],
  ),
  story_level(
    :five,
    "Moonshine Gap",
    "There are many ways over this one, but only one is the shortest.",
    span: 15,
    scene: Scene { crows: 1, trees: 5, sheep: 2, clouds: 4 },
    cards: [
      spoken(:simple(:nose_odd), 5),
      spoken(:simple(:just_mentioned_nose), 3),
      shouted(:simple(:exactly(0, :crow)), 5),
      spoken(:simple(:just_told_truth), 2),
      spoken(:simple(:more(:cloud, :tree)), 3),
      spoken(:simple(:nose_shorter_than(10)), 7),
    ],
  ),
  story_level(
    :five,
    "The Little White Crack",
    "Such a small gap, and such enormous lies. You’ll have to go a long way past it.",
    span: 6,
    scene: Scene { crows: 4, trees: 4, sheep: 5, clouds: 0 },
    cards: [
      spoken(:simple(:nose_even), 8),
      spoken(:simple(:nose_longer_than(4)), 8),
      spoken(:simple(:just_lied), 1),
      shouted(:simple(:same_number(:crow, :tree)), 7),
      spoken(:simple(:just_mentioned(:cloud)), 2),
      spoken(:simple(:exactly(0, :cloud)), 8),
    ],
  ),
  story_level(
    :five,
    "The Tangled Web",
    "I can smell supper from here. Do try to keep your story straight.",
    span: 16,
    scene: Scene { crows: 3, trees: 2, sheep: 3, clouds: 5 },
    cards: [
      spoken(:simple(:same_number(:crow, :sheep)), 3),
      shouted(:simple(:nose_shorter_than(11)), 6),
      spoken(:simple(:just_told_truth), 2),
      spoken(:simple(:nose_odd), 5),
      spoken(:simple(:just_mentioned(:sheep)), 3),
      spoken(:simple(:nose_longer_than(9)), 1),
      shouted(:simple(:more(:tree, :crow)), 1),
    ],
  ),
  story_level(
    :five,
    "The Whopper",
    "Home is just over there. Six statements can reach it, but only in one order.",
    span: 18,
    scene: Scene { crows: 5, trees: 4, sheep: 3, clouds: 3 },
    cards: [
      shouted(:simple(:more(:crow, :tree)), 1),
      spoken(:simple(:odd_number(:crow)), 2),
      spoken(:simple(:just_lied), 3),
      shouted(:simple(:nose_even), 3),
      spoken(:simple(:just_mentioned_nose), 5),
      spoken(:simple(:nose_shorter_than(13)), 6),
      spoken(:simple(:same_number(:crow, :cloud)), 1),
    ],
  ),
]

fn story_level(
  act: Act,
  name: Str,
  advice: Str,
  span: Feet,
  scene: Scene,
  cards: List<Card>,
) -> Level {
  ravine = Ravine.from(Puzzle { span, scene, cards }) else panic("{name} can't be spanned")
  Level { billing: :act(act), sky: act.sky, name, advice, ravine }
}
