// A gap, a scene and the cards that are still on offer, and what saying a card does to them.
import ./statement { Feet, Remark, Scene, Statement, most_of_a_kind }

// The length that's marked on a card, in feet, is a single digit.
const longest_mark = 9
pub type Mark = Int where 1 <= it <= longest_mark

// A shout scares one crow away, and a song draws one more sheep, but only after it has been judged.
pub type Voice = spoken | shouted | sung

pub data Card { statement: Statement, mark: Mark, voice: Voice = :spoken }

// The nose can't overflow, even if every card turns out to be a lie.
pub data Puzzle { span: Feet, scene: Scene, cards: List<Card> }
  where scene.nose <= Int.max_value() - longest_mark * cards.size

pub fn Puzzle.is_spanned(self) -> Bool {
  // A nose that's too long is no more a bridge than one that's too short.
  claim result == not (@scene.nose < @span or @scene.nose > @span)

  @scene.nose == @span
}

// Once the nose fits, he crosses, and says no more.
pub fn Puzzle.can_say(self, index: Int) -> Bool {
  claim result == (@cards.get(index) is not none and @scene.nose != @span)

  0 <= index < @cards.size and not @is_spanned()
}

// The puzzle that's left when he has said the card at `index`.
pub fn Puzzle.after(self, index: Int) -> Puzzle {
  require @can_say(index)
  spec card = @cards[index]
  spec is_true = card.statement.is_true_in(@scene)

  // The verdict comes from the scene as it was before he spoke.
  claim result.scene.previous == Remark { statement: card.statement, was_true: is_true }

  // A lie adds its mark. A truth takes its mark away, or the whole nose if that's less.
  claim if not is_true { result.scene.nose == @scene.nose + card.mark }
  claim if is_true {
    result.scene.nose == @scene.nose - min(card.mark, @scene.nose)
  }

  // The nose gives him away: it grows at every lie, and never at a truth.
  claim (result.scene.nose > @scene.nose) == not is_true

  // What the player has counted stays put, except for a shout's crow and a song's sheep.
  claim result.span == @span and result.scene.trees == @scene.trees
  claim result.scene.clouds == @scene.clouds
  claim result.scene.crows
    == if card.voice == :shouted { max(@scene.crows - 1, 0) } else { @scene.crows }
  claim result.scene.sheep
    == if card.voice == :sung { min(@scene.sheep + 1, 5) } else { @scene.sheep }

  // That card is used up, and no other.
  claim result.cards == @cards[..index] + @cards[index + 1..]

  var cards = copy @cards
  said = cards.remove(index)
  Puzzle { span: @span, scene: scene_after(said, @scene), cards }
}

fn scene_after(card: Card, before: Scene) -> Scene {
  was_true = card.statement.is_true_in(before)
  does_crow_leave = card.voice == :shouted and before.crows > 0
  does_sheep_come = card.voice == :sung and before.sheep < most_of_a_kind
  Scene {
    ..before,
    nose: if was_true { max(before.nose - card.mark, 0) } else { before.nose + card.mark },
    crows: if does_crow_leave { before.crows - 1 } else { before.crows },
    sheep: if does_sheep_come { before.sheep + 1 } else { before.sheep },
    previous: Remark { statement: card.statement, was_true },
  }
}
