// Finds the fewest cards that span a gap.
//
// A route lists the cards to say, in order. Each is given by its index among the cards that are
// left at that point.
import ./puzzle { Puzzle }

// Whether every card on the route can be said, and the nose then fits the gap exactly.
pub spec fn solves(puzzle: Puzzle, route: [Int]) -> Bool {
  claim if result { route.size <= puzzle.cards.size }

  first = route.first() else return puzzle.is_spanned()
  puzzle.can_say(first) and solves(puzzle.after(first), route[1..])
}

pub spec fn is_solvable_within(puzzle: Puzzle, limit: Int) -> Bool {
  any route: List<Int> { route.size <= limit and solves(puzzle, route) }
}

pub spec fn is_solvable(puzzle: Puzzle) -> Bool {
  any route: List<Int> { solves(puzzle, route) }
}

pub fn shortest_route(puzzle: Puzzle) -> List<Int>? {
  claim if result is some(route) { solves(puzzle, route) }
  claim if result is some(route) { not is_solvable_within(puzzle, route.size - 1) }
  claim (result is none) == not is_solvable(puzzle)
  claim terminates

  for limit in 0..=puzzle.cards.size {
    // Every smaller limit has failed, so the first route that's found is a shortest one.
    invariant not is_solvable_within(puzzle, limit - 1)

    if route_within(puzzle, limit) is some(route) { return route }
  }

  none
}

fn route_within(puzzle: Puzzle, limit: Size) -> List<Int>? {
  claim if result is some(route) { route.size <= limit and solves(puzzle, route) }
  claim if result is none { not is_solvable_within(puzzle, limit) }

  if puzzle.is_spanned() { return [] }
  if limit == 0 { return none }
  for index in 0..puzzle.cards.size {
    invariant every tried in 0..index { not is_solvable_within(puzzle.after(tried), limit - 1) }

    if route_within(puzzle.after(index), limit - 1) is some(rest) { return [index] + rest }
  }

  none
}
