// The stars that the player has won.
import json { Json }
import ./attempt { Attempt, shows_a_way }
import ./solver { is_solvable_within }

pub type Stars = Int where 0 <= it <= 3

// One star is for getting across, and there's one more for each of these.
pub type Award { pub readonly is_brief: Bool, pub readonly is_unaided: Bool }

// This is the only way to get an Award, and it returns none unless he's across.
pub fn Award.won_by(attempt: Attempt, had_hint: Bool) -> Award? {
  claim (result is none) == (attempt.now.scene.nose != attempt.ravine.puzzle.span)
  claim if result is some(award) { award.is_unaided != had_hint }

  // The star for the fewest remarks is missed just when there really is a shorter way.
  claim if result is some(award) {
    award.is_brief == not is_solvable_within(attempt.ravine.puzzle, attempt.turns.size - 1)
  }

  if not attempt.now.is_spanned() { return none }
  proof shows_a_way(attempt, 0)
  Award { is_brief: attempt.turns.size == attempt.ravine.fewest, is_unaided: not had_hint }
}

pub fn Award.stars(self) -> Stars {
  claim result
    == if @is_brief and @is_unaided { 3 } else if @is_brief or @is_unaided { 2 } else { 1 }

  1 + Int(@is_brief) + Int(@is_unaided)
}

// `best` is keyed by the ravine's number.
pub data Progress { best: Map<Int, Stars> = Map() }
pub Progress is Json

pub fn Progress.stars(self, number: Int) -> Stars {
  claim if @best.has(number) { @best.get(number) == result } else { result == 0 }

  @best.get(number) else 0
}

// The stars of ravines 1 to `last`.
pub fn Progress.total(self, last: Size) -> Int {
  List.filled_by(last, i => Int(@stars(i + 1))).sum()
}

pub fn Progress.record(edit self, number: Int, stars: Stars) {
  claim @stars(number) == max(old @stars(number), stars)
  claim every other: Int { other == number or @stars(other) == (old self).stars(other) }

  if stars > @stars(number) { @best[number] = stars }
}

pub fn Progress.first_uncrossed(self, from: Int = 1) -> Int {
  claim result >= from and @stars(result) == 0
  claim every earlier in from..result { @stars(earlier) > 0 }

  var number = from
  while @stars(number) > 0 { number += 1 }

  number
}

// The ravines to list from `from` onward: each that has been crossed, and the first that hasn't.
pub fn Progress.listed(self, from: Int) -> List<Int> {
  claim every number: Int {
    result.has(number)
      == (number == @first_uncrossed(from: from) or (number >= from and @stars(number) > 0))
  }

  claim every i in 1..result.size { result[i - 1] < result[i] }

  crossed = @best.keys().filter(number => number >= from and @stars(number) > 0)
  (crossed + [@first_uncrossed(from: from)]).sorted()
}
