// The guide to the three roads: which level an id names, and which ravine comes next. The story's
// numbers run on into the open road's, and the High Road runs apart.
import ./high_road
import ./level { Level }
import ./open_road
import ./progress { Progress }
import ./ravine_id { HighNumber, RavineId, RavineNumber, high_road_length }
import ./story
import ./tightrope { has_one_shortest_way, is_crossable_by_lies }

pub fn level_of(id: RavineId) -> Level {
  claim if id is :numbered(number) and number <= story.levels.size {
    result == story.levels[number - 1]
  }

  claim if id is :numbered(number) and number > story.levels.size {
    result == open_road.invented_level(number)
  }

  claim if id is :high(_) {
    has_one_shortest_way(result.ravine) and not is_crossable_by_lies(result.ravine.puzzle)
  }

  // He arrives with no previous remark, at a gap that the stage has room for.
  claim result.ravine.puzzle.scene.previous is none
  claim result.ravine.puzzle.span <= 20

  match id {
    :numbered(number) if number <= story.levels.size => story.levels[number - 1]
    :numbered(number) => open_road.invented_level(number)
    :high(number) => high_road.checked_level(number)
  }
}

// The High Road's first uncrossed ravine, or H1 if there's none. `high` has that road's stars.
pub fn high_road_entrance(high: Progress) -> HighNumber {
  claim if any number in 1..=high_road_length { high.stars(number) == 0 } {
    high.stars(result) == 0 and every earlier in 1..result { high.stars(earlier) > 0 }
  } else {
    result == 1
  }

  HighNumber.of(high.first_uncrossed()) else 1
}

// Where "Next ravine" leads. `numbered` has the stars of the story and the open road.
pub fn next_after(id: RavineId, numbered: Progress) -> RavineId {
  claim if id is :numbered(number) { result == :numbered(number_after(number)) }
  claim if id is :high(number) and number < high_road_length {
    result is :high(next) and next == number + 1
  }

  // The High Road comes down at the open road's first uncrossed ravine.
  claim if id is :high(number) and number == high_road_length {
    result is :numbered(next) and next == numbered.first_uncrossed(from: 21)
  }

  match id {
    :numbered(number) => :numbered(number_after(number))
    :high(number) if HighNumber.of(number + 1) is some(next) => :high(next)
    :high(_) => :numbered(numbered.first_uncrossed(from: open_road.first_number))
  }
}

// Where the numbers run out, the open road comes round to its start.
pub fn number_after(number: RavineNumber) -> RavineNumber {
  claim if RavineNumber.of(number + 1) is some(next) { result == next }

  // He's never sent back into the story, or over the same ravine again.
  claim result != number and (result > number or result > story.levels.size)

  RavineNumber.of(number + 1) else open_road.first_number
}
