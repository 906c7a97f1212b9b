// What the cricket answers when he's asked for help.
import ./attempt { Attempt }
import ./solver { is_solvable, is_solvable_within, shortest_route }

pub type Hint = say(index: Int) | take_back(count: Int)

pub fn hint_for(attempt: Attempt) -> Hint {
  require not attempt.now.is_spanned()
  spec now = attempt.now
  spec turns = attempt.turns

  // A card that he recommends never leads to a dead end, and is on a shortest way across.
  claim if result is :say(index) { now.can_say(index) and is_solvable(now.after(index)) }
  claim if result is :say(index) {
    every limit: Int {
      if is_solvable_within(now, limit) { is_solvable_within(now.after(index), limit - 1) }
    }
  }

  // He sends the player back only from a dead end, and just as far as is needed.
  claim (result is :take_back(_)) == not is_solvable(now)
  claim if result is :take_back(count) {
    1 <= count <= turns.size
      and is_solvable(turns[turns.size - count].before)
      and every i in turns.size - count + 1..turns.size { not is_solvable(turns[i].before) }
  }

  // He always has an answer. The search goes only as deep as there are cards.
  claim terminates
  claim never panics except ["deep recursion"]

  if shortest_route(attempt.now) is some(route) { return :say(route[0]) }
  for i, turn in reverse attempt.turns {
    if shortest_route(turn.before) is not none { return :take_back(attempt.turns.size - i) }
  }

  panic("every attempt starts from a ravine that can be spanned")
}
