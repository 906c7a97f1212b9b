// A level that's hard enough for the High Road, which can have no other kind.
import ./level { Level }
import ./puzzle { Puzzle }
import ./ravine { Ravine }
import ./solver { solves }

pub type Tightrope { checked: Level }
  claim has_one_shortest_way(@checked.ravine)
  claim not is_crossable_by_lies(@checked.ravine.puzzle)

pub fn Tightrope.level(self) -> Level {
  claim has_one_shortest_way(result.ravine) and not is_crossable_by_lies(result.ravine.puzzle)

  @checked
}

// Every ravine has a way of the fewest remarks, so this need only say that no two differ.
pub spec fn has_one_shortest_way(ravine: Ravine) -> Bool {
  every one: List<Int> {
    every other: List<Int> {
      if is_way_within(ravine.puzzle, one, ravine.fewest)
          and is_way_within(ravine.puzzle, other, ravine.fewest) {
        one == other
      }
    }
  }
}

spec fn is_way_within(puzzle: Puzzle, route: [Int], limit: Int) -> Bool {
  route.size <= limit and solves(puzzle, route)
}

pub spec fn is_crossable_by_lies(puzzle: Puzzle) -> Bool {
  any route: List<Int> { solves(puzzle, route) and is_all_lies(puzzle, route) }
}

spec fn is_all_lies(puzzle: Puzzle, route: [Int]) -> Bool {
  first = route.first() else return true
  puzzle.can_say(first)
    and not puzzle.cards[first].statement.is_true_in(puzzle.scene)
    and is_all_lies(puzzle.after(first), route[1..])
}

// Returns none if the ravine has a second shortest way, or one that's all lies.
pub fn Tightrope.from(level: Level) -> Tightrope? {
  claim if result is some(tightrope) { tightrope.level() == level }

  puzzle = level.ravine.puzzle
  if ways_within(puzzle, level.ravine.fewest).size != 1 or can_lie_across(puzzle) { return none }
  Tightrope { checked: level }
}

fn ways_within(puzzle: Puzzle, limit: Size) -> List<List<Int>> {
  claim every route: List<Int> {
    if is_way_within(puzzle, route, limit) { result.has(route) }
  }

  if puzzle.is_spanned() { return [[]] }
  if limit == 0 { return [] }
  var ways = List<List<Int>>()
  for index in 0..puzzle.cards.size {
    invariant every route: List<Int> {
      if is_way_within(puzzle, route, limit) and route[0] < index { ways.has(route) }
    }

    ways.append(ways_within(puzzle.after(index), limit - 1).map(rest => [index] + rest))
  }

  ways
}

fn can_lie_across(puzzle: Puzzle) -> Bool {
  claim if not result { not is_crossable_by_lies(puzzle) }

  if puzzle.is_spanned() { return true }
  for index, card in puzzle.cards {
    invariant every tried in 0..index {
      puzzle.cards[tried].statement.is_true_in(puzzle.scene)
        or not is_crossable_by_lies(puzzle.after(tried))
    }

    if not card.statement.is_true_in(puzzle.scene) and can_lie_across(puzzle.after(index)) {
      return true
    }
  }

  false
}
