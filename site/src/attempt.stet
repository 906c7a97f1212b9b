// One try at a ravine: what has been said so far, and where that leaves him.
import ./puzzle { Card, Puzzle }
import ./ravine { Ravine }
import ./solver { solves }
import ./statement { Remark }

// A card that was said, with the puzzle as it stood just before.
pub data Turn { before: Puzzle, index: Int } where before.can_say(index)

pub fn Turn.card(self) -> Card { @before.cards[@index] }

pub fn Turn.after(self) -> Puzzle { @before.after(@index) }

pub fn Turn.was_true(self) -> Bool {
  // The card and the verdict that the player is shown are the ones that moved the nose.
  claim @after().scene.previous == Remark { statement: @card().statement, was_true: result }
  claim result == (@after().scene.nose <= @before.scene.nose)

  @card().statement.is_true_in(@before.scene)
}

pub type Attempt {
  pub readonly ravine: Ravine,
  pub readonly turns: List<Turn>,
  pub readonly now: Puzzle,
}
  // The turns make an unbroken chain from the ravine to the present.
  claim if @turns.first() is some(first) { first.before == @ravine.puzzle }
  claim every i in 1..@turns.size { @turns[i].before == @turns[i - 1].after() }
  claim @now == if @turns.last() is some(last) { last.after() } else { @ravine.puzzle }
  // The gap never moves.
  claim @now.span == @ravine.puzzle.span and every turn in @turns { turn.before.span == @now.span }

pub fn Attempt.new(ravine: Ravine) -> Attempt {
  claim result.ravine == ravine and result.turns.is_empty()

  Attempt { ravine, turns: [], now: ravine.puzzle }
}

pub fn Attempt.say(edit self, index: Int) {
  require @now.can_say(index)
  claim @now == (old @now).after(index)

  // What he says now changes nothing about what he said before.
  claim @turns == old @turns + [Turn { before: old @now, index }]
  claim @ravine == old @ravine

  turn = Turn { before: @now, index }
  @now = turn.after()
  @turns.push(turn)
}

// Unsays the last card, if there is one.
pub fn Attempt.take_back(edit self) {
  claim @turns == (old @turns)[..max((old @turns).size - 1, 0)]
  claim @ravine == old @ravine

  turn = @turns.pop() else return
  @now = turn.before
}

// Unsays the remark at `place`, and says the later ones again, so that each is judged afresh.
// Returns the index of the struck card on the line.
pub fn Attempt.strike_out(edit self, place: Int) -> Int {
  require 0 <= place < @turns.size
  spec were = old @turns
  claim @ravine == old @ravine and @turns[..place] == were[..place]
  claim @now.cards.get(result) == were[place].card()
  claim if place == were.size - 1 { result == were[place].index and @now == were[place].before }

  // The later remarks stay in their order. Only a crossing on the way leaves any of them unsaid.
  claim place <= @turns.size < were.size
  claim every i in place..@turns.size { @turns[i].card() == were[i + 1].card() }
  claim @now.is_spanned() or @turns.size == were.size - 1

  // Short of a crossing, the line gains that card, and is otherwise as it was.
  claim @now.is_spanned() or @now.cards[..result] + @now.cards[result + 1..] == old @now.cards

  undone = copy @turns
  var struck = undone[place].index
  @now = undone[place].before
  @turns.truncate(place)
  for later in place + 1..undone.size {
    invariant @turns.size == later - 1 and @turns[..place] == were[..place]
    invariant every i in place..@turns.size { @turns[i].card() == were[i + 1].card() }

    // The line is as it was when this remark was first said, with the struck card at `struck`.
    invariant @now.cards.get(struck) == were[place].card()
    invariant @now.cards[..struck] + @now.cards[struck + 1..] == were[later - 1].after().cards

    if @now.is_spanned() { break }

    // This index was counted on a line that lacked the struck card.
    index = undone[later].index
    if index < struck {
      @say(index)
      struck -= 1
    } else {
      @say(index + 1)
    }
  }

  struck
}

pub fn Attempt.start_over(edit self) {
  claim @now == @ravine.puzzle and @ravine == old @ravine
  claim @turns.is_empty()

  @turns.clear()
  @now = @ravine.puzzle
}

// The cards that he has said, each by its index among those that were left at that point.
pub fn Attempt.route(self) -> List<Int> { @turns.map(turn => turn.index) }

// Says a route's cards from the ravine's start. Returns none if one of them can't be said.
pub fn Attempt.replay(ravine: Ravine, route: [Int]) -> Attempt? {
  claim if result is some(attempt) { attempt.ravine == ravine and attempt.route() == route }

  // Any attempt is given back by its own route, with every turn as it was.
  claim every played: Attempt {
    if played.ravine == ravine and played.route() == route { result == played }
  }

  var attempt = Attempt(ravine)
  for said, index in route {
    invariant every played: Attempt {
      if played.ravine == ravine and played.route() == route {
        attempt.turns == played.turns[..said]
      }
    }

    if not attempt.now.can_say(index) { return none }
    attempt.say(index)
  }

  attempt
}

// Once he's across, his remarks from any turn onward are a way across from there.
pub proof fn shows_a_way(attempt: Attempt, from: Int) {
  require attempt.now.is_spanned() and 0 <= from < attempt.turns.size
  claim solves(attempt.turns[from].before, attempt.turns[from..].map(turn => turn.index))

  if from + 1 < attempt.turns.size { shows_a_way(attempt, from + 1) }
}

// No card is ever lost or doubled: each is either on the line or in the transcript.
pub proof fn keeps_every_card(attempt: Attempt) {
  claim is_permutation(
    attempt.turns.map(turn => turn.card()) + attempt.now.cards,
    attempt.ravine.puzzle.cards,
  )

  if not attempt.turns.is_empty() { keeps_cards_from(attempt, 0) }
}

proof fn keeps_cards_from(attempt: Attempt, from: Int) {
  require 0 <= from < attempt.turns.size
  claim is_permutation(
    attempt.turns[from..].map(turn => turn.card()) + attempt.now.cards,
    attempt.turns[from].before.cards,
  )

  if from + 1 < attempt.turns.size { keeps_cards_from(attempt, from + 1) }
}
