// The High Road's ravines. Like the story's, they're solved while the page is built, so one that
// was too easy would stop the build.
import ./level { Level, Sky, shouted, spoken, sung }
import ./puzzle { Card, Puzzle }
import ./ravine { Ravine }
import ./ravine_id { HighNumber }
import ./statement { Feet, Scene }
import ./tightrope { Tightrope, has_one_shortest_way, is_crossable_by_lies }

const tightropes: List<Tightrope> = [
  high_level(
    :morning,
    "Ampersand Pass",
    "A card with “and” is true only if both its halves are. One false half makes a lie of the lot.",
    span: 6,
    scene: Scene { crows: 3, trees: 2, sheep: 1, clouds: 2 },
    cards: [
      spoken(:simple(:exactly(1, :tree)), 7),
      spoken(:both(:exactly(2, :cloud), :nose_longer_than(4)), 1),
      spoken(:both(:more(:crow, :tree), :exactly(0, :sheep)), 8),
      spoken(:simple(:just_told_truth), 2),
    ],
  ),
  high_level(
    :morning,
    "Ditherer’s Fork",
    "A card with “or” is true if either half is, or both. It mentions whatever either half does.",
    span: 9,
    scene: Scene { crows: 2, trees: 4, sheep: 3, clouds: 1 },
    cards: [
      shouted(:either(:just_told_truth, :exactly(2, :crow)), 1),
      spoken(:either(:exactly(0, :tree), :nose_odd), 4),
      spoken(:simple(:just_mentioned_nose), 5),
      spoken(:simple(:exactly(2, :crow)), 2),
    ],
  ),
  high_level(
    :morning,
    "Yodeler’s Ledge",
    "A green card is sung. Once it has been judged, one more sheep comes to listen, up to five.",
    span: 8,
    scene: Scene { crows: 1, trees: 3, sheep: 4, clouds: 2 },
    cards: [
      sung(:simple(:nose_shorter_than(4)), 6),
      spoken(:both(:odd_number(:sheep), :just_lied), 4),
      sung(:simple(:exactly(5, :sheep)), 5),
      spoken(:simple(:exactly(4, :sheep)), 7),
    ],
  ),
  high_level(
    :morning,
    "Lullaby Leap",
    "One sheep is an odd number. Two aren’t, and all it takes is a song.",
    span: 10,
    scene: Scene { crows: 2, trees: 2, sheep: 1, clouds: 3 },
    cards: [
      sung(:either(:just_told_truth, :nose_odd), 7),
      spoken(:simple(:nose_longer_than(7)), 1),
      spoken(:simple(:odd_number(:sheep)), 8),
      spoken(:simple(:nose_even), 2),
      spoken(:both(:nose_shorter_than(9), :just_lied), 6),
    ],
  ),
  high_level(
    :morning,
    "Half-Truth Heights",
    "No ravine up here can be crossed by lies alone. I find that very cheering.",
    span: 13,
    scene: Scene { crows: 5, trees: 4, sheep: 4, clouds: 3 },
    cards: [
      sung(:simple(:nose_even), 9),
      spoken(:simple(:just_told_truth), 2),
      spoken(:both(:just_mentioned(:tree), :exactly(4, :sheep)), 8),
      spoken(:either(:nose_shorter_than(13), :exactly(5, :sheep)), 1),
      spoken(:simple(:more(:sheep, :tree)), 6),
    ],
  ),
  high_level(
    :morning,
    "Duet Drop",
    "Two songs bring two sheep, so count the flock again after each.",
    span: 8,
    scene: Scene { crows: 3, trees: 2, sheep: 1, clouds: 1 },
    cards: [
      spoken(:both(:just_mentioned(:sheep), :exactly(3, :sheep)), 6),
      spoken(:either(:same_number(:sheep, :cloud), :just_lied), 1),
      spoken(:simple(:just_told_truth), 9),
      sung(:simple(:odd_number(:sheep)), 5),
      sung(:simple(:nose_even), 6),
    ],
  ),
  high_level(
    :noon,
    "Bleat and Caw",
    "A shout costs you a crow, and a song wins you a sheep. Both are judged first.",
    span: 15,
    scene: Scene { crows: 2, trees: 3, sheep: 2, clouds: 2 },
    cards: [
      spoken(:simple(:exactly(2, :sheep)), 5),
      spoken(:simple(:just_mentioned_nose), 1),
      sung(:both(:nose_shorter_than(8), :odd_number(:crow)), 3),
      shouted(:simple(:odd_number(:sheep)), 7),
      spoken(:either(:just_mentioned(:sheep), :exactly(1, :crow)), 8),
    ],
  ),
  high_level(
    :noon,
    "Snub Nose Bluff",
    "A truth can’t take more nose than you have. That makes an early one cheap.",
    span: 11,
    scene: Scene { crows: 2, trees: 4, sheep: 4, clouds: 3 },
    cards: [
      spoken(:simple(:nose_odd), 4),
      spoken(:both(:odd_number(:sheep), :just_mentioned(:sheep)), 8),
      spoken(:simple(:same_number(:sheep, :tree)), 8),
      spoken(:simple(:same_number(:crow, :tree)), 4),
      sung(:either(:just_told_truth, :nose_even), 5),
      spoken(:simple(:more(:sheep, :tree)), 1),
    ],
  ),
  high_level(
    :noon,
    "Switchback Scar",
    "Up here there’s only ever one shortest way. This one goes past the bell and back.",
    span: 17,
    scene: Scene { crows: 3, trees: 4, sheep: 4, clouds: 5 },
    cards: [
      shouted(:simple(:exactly(5, :sheep)), 3),
      spoken(:simple(:just_told_truth), 2),
      sung(:both(:nose_shorter_than(7), :just_lied), 7),
      spoken(:simple(:odd_number(:sheep)), 3),
      spoken(:simple(:odd_number(:crow)), 9),
      spoken(:either(:just_mentioned(:sheep), :nose_longer_than(11)), 5),
    ],
  ),
  high_level(
    :noon,
    "Chorister’s Cleft",
    "An “or” is a lie only when both its halves are false. That takes some arranging.",
    span: 14,
    scene: Scene { crows: 2, trees: 1, sheep: 2, clouds: 5 },
    cards: [
      spoken(:either(:nose_longer_than(7), :just_told_truth), 7),
      spoken(:both(:exactly(4, :sheep), :just_mentioned(:tree)), 8),
      spoken(:simple(:same_number(:sheep, :crow)), 1),
      spoken(:either(:just_mentioned(:sheep), :odd_number(:sheep)), 9),
      sung(:simple(:nose_shorter_than(13)), 7),
      sung(:simple(:same_number(:cloud, :tree)), 8),
    ],
  ),
  high_level(
    :noon,
    "Waste-Not Gap",
    "Five cards, and you’ll need every one. Only the order is in doubt.",
    span: 12,
    scene: Scene { crows: 4, trees: 2, sheep: 1, clouds: 1 },
    cards: [
      spoken(:either(:just_lied, :nose_longer_than(6)), 3),
      spoken(:simple(:nose_even), 3),
      sung(:simple(:just_mentioned(:sheep)), 6),
      spoken(:simple(:exactly(2, :sheep)), 6),
      spoken(:both(:just_mentioned_nose, :nose_shorter_than(4)), 9),
    ],
  ),
  high_level(
    :noon,
    "Lone Sheep Scarp",
    "That sheep is all alone, and saying so is no lie until you’ve sung.",
    span: 16,
    scene: Scene { crows: 4, trees: 5, sheep: 1, clouds: 3 },
    cards: [
      spoken(:simple(:nose_even), 1),
      sung(:both(:just_mentioned(:sheep), :nose_longer_than(8)), 3),
      spoken(:simple(:exactly(4, :crow)), 3),
      spoken(:simple(:just_lied), 9),
      spoken(:either(:nose_shorter_than(7), :odd_number(:sheep)), 1),
      spoken(:simple(:exactly(1, :sheep)), 9),
    ],
  ),
  high_level(
    :afternoon,
    "Tiptoe Traverse",
    "Small steps will do here. The biggest card is only there to tempt you.",
    span: 9,
    scene: Scene { crows: 4, trees: 2, sheep: 1, clouds: 1 },
    cards: [
      spoken(:simple(:exactly(2, :sheep)), 2),
      shouted(:simple(:exactly(1, :sheep)), 5),
      spoken(:simple(:more(:crow, :tree)), 8),
      sung(:simple(:nose_shorter_than(13)), 4),
      spoken(:both(:just_lied, :odd_number(:sheep)), 2),
      spoken(:either(:nose_odd, :just_told_truth), 3),
    ],
  ),
  high_level(
    :afternoon,
    "Madrigal Gorge",
    "One sheep, then two, then three. What’s true of the flock won’t stay true for long.",
    span: 18,
    scene: Scene { crows: 5, trees: 4, sheep: 1, clouds: 3 },
    cards: [
      sung(:simple(:more(:tree, :sheep)), 6),
      spoken(:either(:nose_shorter_than(4), :odd_number(:sheep)), 8),
      sung(:simple(:just_lied), 3),
      spoken(:simple(:exactly(2, :sheep)), 5),
      spoken(:both(:exactly(3, :sheep), :just_told_truth), 9),
      spoken(:simple(:just_mentioned(:sheep)), 4),
    ],
  ),
  high_level(
    :afternoon,
    "Hedger’s Hollow",
    "Both halves of a card are judged at once, before it has changed a thing.",
    span: 13,
    scene: Scene { crows: 2, trees: 1, sheep: 4, clouds: 5 },
    cards: [
      spoken(:either(:just_told_truth, :odd_number(:sheep)), 3),
      spoken(:simple(:just_mentioned_nose), 1),
      spoken(:either(:nose_even, :just_lied), 5),
      spoken(:simple(:exactly(4, :sheep)), 3),
      sung(:both(:nose_longer_than(4), :just_mentioned(:sheep)), 2),
      spoken(:simple(:more(:cloud, :tree)), 7),
    ],
  ),
  high_level(
    :afternoon,
    "Heckler’s Horn",
    "To say that you just mentioned the sheep is to mention them. To sing is not.",
    span: 20,
    scene: Scene { crows: 3, trees: 5, sheep: 2, clouds: 5 },
    cards: [
      shouted(:simple(:just_mentioned(:sheep)), 2),
      spoken(:simple(:exactly(2, :sheep)), 6),
      spoken(:either(:odd_number(:crow), :just_mentioned_nose), 6),
      shouted(:both(:nose_odd, :just_told_truth), 5),
      spoken(:simple(:just_lied), 3),
      sung(:simple(:nose_even), 4),
    ],
  ),
  high_level(
    :afternoon,
    "Cantata Canyon",
    "“I just told a lie” goes by the whole of your last remark, and never by half of it.",
    span: 15,
    scene: Scene { crows: 3, trees: 2, sheep: 2, clouds: 4 },
    cards: [
      sung(:both(:nose_longer_than(9), :just_mentioned(:sheep)), 1),
      sung(:simple(:exactly(3, :sheep)), 3),
      shouted(:either(:more(:cloud, :sheep), :just_mentioned_nose), 8),
      spoken(:simple(:nose_even), 1),
      spoken(:simple(:odd_number(:crow)), 4),
      spoken(:both(:just_lied, :nose_odd), 6),
    ],
  ),
  high_level(
    :afternoon,
    "Seven Stones Col",
    "Seven cards, of which five will do. Finish with something honest, for my sake.",
    span: 17,
    scene: Scene { crows: 5, trees: 2, sheep: 2, clouds: 4 },
    cards: [
      sung(:simple(:nose_even), 4),
      spoken(:simple(:exactly(4, :sheep)), 2),
      spoken(:simple(:just_lied), 4),
      spoken(:either(:just_told_truth, :nose_longer_than(3)), 6),
      spoken(:simple(:nose_shorter_than(13)), 5),
      spoken(:simple(:more(:cloud, :tree)), 6),
      sung(:both(:just_mentioned(:sheep), :odd_number(:sheep)), 3),
    ],
  ),
  high_level(
    :sunset,
    "Bookend Buttress",
    "Begin with a truth and end with one, and I shall try not to hear the rest.",
    span: 19,
    scene: Scene { crows: 2, trees: 1, sheep: 2, clouds: 5 },
    cards: [
      spoken(:both(:exactly(1, :crow), :nose_shorter_than(9)), 6),
      shouted(:either(:odd_number(:sheep), :just_told_truth), 7),
      spoken(:simple(:exactly(3, :sheep)), 1),
      spoken(:simple(:same_number(:sheep, :tree)), 1),
      spoken(:simple(:odd_number(:crow)), 8),
      sung(:simple(:just_mentioned_nose), 7),
      spoken(:either(:just_lied, :nose_odd), 8),
    ],
  ),
  high_level(
    :sunset,
    "Empty Fold Fell",
    "Not a sheep in sight. If you want an audience, you’ll have to sing for it.",
    span: 14,
    scene: Scene { crows: 3, trees: 3, sheep: 0, clouds: 5 },
    cards: [
      sung(:either(:exactly(2, :crow), :just_lied), 6),
      spoken(:either(:odd_number(:crow), :nose_longer_than(7)), 6),
      spoken(:simple(:same_number(:crow, :tree)), 2),
      shouted(:both(:just_told_truth, :nose_shorter_than(10)), 3),
      spoken(:simple(:just_mentioned_nose), 1),
      sung(:simple(:odd_number(:cloud)), 3),
      spoken(:simple(:more(:crow, :sheep)), 1),
    ],
  ),
  high_level(
    :sunset,
    "The Goat’s Staircase",
    "Six cards, and all of them needed. What goes up must come down.",
    span: 13,
    scene: Scene { crows: 3, trees: 3, sheep: 2, clouds: 3 },
    cards: [
      spoken(:both(:odd_number(:sheep), :just_mentioned_nose), 5),
      spoken(:either(:nose_shorter_than(10), :just_told_truth), 7),
      sung(:simple(:nose_longer_than(4)), 4),
      spoken(:simple(:just_lied), 3),
      spoken(:simple(:odd_number(:cloud)), 3),
      spoken(:simple(:more(:tree, :sheep)), 2),
    ],
  ),
  high_level(
    :sunset,
    "Weathercock Crag",
    "Odd or even? The crows, the sheep and your nose can all turn with a word.",
    span: 16,
    scene: Scene { crows: 2, trees: 5, sheep: 2, clouds: 5 },
    cards: [
      spoken(:both(:nose_longer_than(4), :odd_number(:crow)), 4),
      spoken(:either(:just_told_truth, :nose_even), 2),
      spoken(:either(:nose_shorter_than(11), :just_mentioned_nose), 4),
      sung(:simple(:just_lied), 5),
      sung(:simple(:odd_number(:sheep)), 3),
      shouted(:simple(:nose_odd), 3),
    ],
  ),
  high_level(
    :sunset,
    "Thin Air Notch",
    "You may have to lose your whole nose before you can grow a good one.",
    span: 18,
    scene: Scene { crows: 3, trees: 5, sheep: 3, clouds: 2 },
    cards: [
      spoken(:both(:odd_number(:sheep), :just_told_truth), 1),
      spoken(:simple(:exactly(3, :sheep)), 8),
      spoken(:simple(:exactly(4, :sheep)), 1),
      spoken(:simple(:nose_odd), 6),
      spoken(:simple(:nose_even), 2),
      spoken(:either(:nose_shorter_than(11), :just_mentioned_nose), 8),
      sung(:simple(:more(:tree, :sheep)), 7),
    ],
  ),
  high_level(
    :sunset,
    "Full House Pass",
    "There’s room for just one more sheep, so choose your moment to sing.",
    span: 15,
    scene: Scene { crows: 5, trees: 3, sheep: 4, clouds: 3 },
    cards: [
      spoken(:simple(:nose_shorter_than(11)), 6),
      spoken(:simple(:more(:sheep, :tree)), 4),
      spoken(:simple(:just_lied), 3),
      spoken(:both(:more(:crow, :sheep), :just_mentioned_nose), 4),
      shouted(:simple(:exactly(5, :sheep)), 1),
      sung(:either(:nose_longer_than(5), :just_mentioned(:sheep)), 3),
      spoken(:simple(:more(:sheep, :crow)), 1),
    ],
  ),
  high_level(
    :moonlight,
    "Glee Club Gully",
    "Three songs, and room for only two more sheep. The last is sung for its own sake.",
    span: 20,
    scene: Scene { crows: 3, trees: 2, sheep: 3, clouds: 2 },
    cards: [
      spoken(:simple(:more(:sheep, :cloud)), 8),
      spoken(:either(:exactly(3, :sheep), :just_mentioned_nose), 9),
      spoken(:simple(:nose_odd), 1),
      sung(:simple(:just_mentioned(:sheep)), 5),
      sung(:both(:odd_number(:sheep), :nose_longer_than(3)), 3),
      spoken(:simple(:more(:sheep, :crow)), 3),
      sung(:simple(:nose_even), 2),
    ],
  ),
  high_level(
    :moonlight,
    "Rumpus Ridge",
    "Crows out, sheep in. By the end you’ll hardly know the place.",
    span: 17,
    scene: Scene { crows: 2, trees: 1, sheep: 0, clouds: 3 },
    cards: [
      spoken(:simple(:odd_number(:sheep)), 7),
      spoken(:both(:just_mentioned_nose, :nose_longer_than(11)), 3),
      spoken(:simple(:odd_number(:crow)), 2),
      shouted(:either(:nose_odd, :exactly(0, :sheep)), 8),
      shouted(:simple(:more(:crow, :tree)), 2),
      spoken(:either(:just_lied, :nose_even), 5),
      sung(:simple(:more(:cloud, :sheep)), 9),
    ],
  ),
  high_level(
    :moonlight,
    "Avalanche Alley",
    "The flock is gaining on the crows. Mind which is ahead when you speak.",
    span: 19,
    scene: Scene { crows: 4, trees: 3, sheep: 3, clouds: 3 },
    cards: [
      sung(:either(:nose_longer_than(5), :odd_number(:sheep)), 7),
      spoken(:simple(:more(:crow, :tree)), 1),
      spoken(:both(:just_told_truth, :nose_even), 3),
      spoken(:simple(:more(:crow, :sheep)), 1),
      sung(:simple(:nose_odd), 6),
      spoken(:either(:just_mentioned(:sheep), :nose_shorter_than(11)), 4),
      spoken(:simple(:same_number(:sheep, :crow)), 2),
    ],
  ),
  high_level(
    :moonlight,
    "Quibbler’s Cornice",
    "One false half makes a lie of an “and”, however true the other may be.",
    span: 16,
    scene: Scene { crows: 2, trees: 1, sheep: 3, clouds: 2 },
    cards: [
      sung(:simple(:exactly(3, :sheep)), 2),
      spoken(:simple(:nose_even), 1),
      spoken(:simple(:odd_number(:tree)), 4),
      shouted(:simple(:nose_longer_than(4)), 6),
      sung(:either(:just_lied, :nose_shorter_than(11)), 3),
      spoken(:both(:odd_number(:crow), :just_mentioned_nose), 3),
      spoken(:both(:exactly(1, :crow), :nose_odd), 2),
    ],
  ),
  high_level(
    :moonlight,
    "Lawyer’s Leap",
    "Four joined cards! You have a future in the law, I’m sorry to say.",
    span: 18,
    scene: Scene { crows: 2, trees: 2, sheep: 1, clouds: 4 },
    cards: [
      spoken(:simple(:exactly(2, :sheep)), 5),
      spoken(:either(:nose_longer_than(6), :just_mentioned(:sheep)), 4),
      spoken(:both(:exactly(1, :crow), :just_told_truth), 1),
      sung(:simple(:odd_number(:sheep)), 5),
      spoken(:simple(:same_number(:crow, :tree)), 3),
      shouted(:either(:nose_even, :just_lied), 6),
      spoken(:either(:just_mentioned_nose, :exactly(1, :sheep)), 6),
    ],
  ),
  high_level(
    :moonlight,
    "The Tallest Tale",
    "This is the top. Six remarks, in just one order, and then it’s downhill all the way.",
    span: 20,
    scene: Scene { crows: 5, trees: 4, sheep: 2, clouds: 4 },
    cards: [
      shouted(:simple(:nose_even), 4),
      spoken(:both(:nose_longer_than(3), :just_lied), 5),
      spoken(:simple(:more(:crow, :sheep)), 8),
      spoken(:both(:exactly(2, :sheep), :nose_shorter_than(7)), 2),
      spoken(:either(:more(:tree, :sheep), :just_mentioned_nose), 8),
      sung(:either(:nose_odd, :just_told_truth), 3),
      sung(:simple(:exactly(3, :sheep)), 4),
    ],
  ),
]

pub fn checked_level(number: HighNumber) -> Level {
  claim has_one_shortest_way(result.ravine) and not is_crossable_by_lies(result.ravine.puzzle)
  claim result.ravine.puzzle.scene.previous is none and result.ravine.puzzle.span <= 20

  tightropes[number - 1].level()
}

fn high_level(
  sky: Sky,
  name: Str,
  advice: Str,
  span: Feet,
  scene: Scene,
  cards: List<Card>,
) -> Tightrope {
  ravine = Ravine.from(Puzzle { span, scene, cards }) else panic("{name} can't be spanned")
  Tightrope.from(Level { billing: :high_road, sky, name, advice, ravine })
    else panic("{name} is too easy")
}
