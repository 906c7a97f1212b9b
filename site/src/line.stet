// The cards hang on a looped line, which carries each in turn through a spotlight. `steps` is how
// far the line has been wound, and is negative if it was wound backward.

// The index of the card in the spotlight.
pub fn current(steps: Int, size: Size) -> Int? {
  claim if result is some(index) { 0 <= index < size } else { size == 0 }

  if size == 0 { none } else { steps.floor_mod(size) }
}

// The line starts at the first card, and each step brings the next, and after the last the first.
pub proof fn cards_take_turns(steps: Int, size: Size) {
  require size > 0 and steps < Int.max_value()
  claim current(0, size) == 0
  claim if current(steps, size) is some(index) {
    current(steps + 1, size) == if index == size - 1 { 0 } else { index + 1 }
  }
}

// How many cards hang on the side that has already passed the spotlight.
pub fn passed(size: Size) -> Int { max(size - 1, 0) / 2 }

// How far to wind the line to bring a card into the spotlight, from the side that it's seen on.
pub fn steps_to(index: Int, steps: Int, size: Size) -> Int {
  require 0 <= index < size
  claim (steps + result).floor_mod(size) == index
  claim -passed(size) <= result < size - passed(size)

  (index - steps + passed(size)).floor_mod(size) - passed(size)
}
