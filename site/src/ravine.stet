// A puzzle that's known to have an answer. The page can set no other kind.
import ./puzzle { Puzzle }
import ./solver { is_solvable, is_solvable_within, shortest_route }

// `fewest` is the least number of statements that span it.
pub type Ravine { pub readonly puzzle: Puzzle, pub readonly fewest: Int }
  claim is_solvable_within(@puzzle, @fewest)
  claim not is_solvable_within(@puzzle, @fewest - 1)
  claim not @puzzle.is_spanned()

// Returns none if the puzzle has no answer, or needs none.
pub fn Ravine.from(puzzle: Puzzle) -> Ravine? {
  claim if result is some(ravine) { ravine.puzzle == puzzle }
  claim (result is none) == (puzzle.is_spanned() or not is_solvable(puzzle))

  if puzzle.is_spanned() { return none }
  route = try shortest_route(puzzle)
  Ravine { puzzle, fewest: route.size }
}
