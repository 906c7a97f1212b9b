// The stars that the player has won.
import json { Json }
import ./attempt { Attempt }

pub type Stars = Int where 0 <= it <= 3

// One star is for getting across, and there's one more for each of these.
pub data Award { is_brief: Bool, is_unaided: Bool }

pub fn Award.new(attempt: Attempt, had_hint: Bool) -> Award {
  Award { is_brief: attempt.turns.size == attempt.ravine.fewest, is_unaided: not had_hint }
}

pub fn Award.stars(self) -> Stars { 1 + Int(@is_brief) + Int(@is_unaided) }

// `best` is keyed by the ravine's number.
pub data Progress { best: Map<Int, Stars> = Map() }
pub Progress is Json

pub fn Progress.stars(self, number: Int) -> Stars {
  claim if @best.has(number) { @best.get(number) == result } else { result == 0 }

  @best.get(number) else 0
}

pub fn Progress.record(edit self, number: Int, stars: Stars) {
  claim @stars(number) == max(old @stars(number), stars)
  claim every other: Int { other == number or @stars(other) == (old self).stars(other) }

  if stars > @stars(number) { @best[number] = stars }
}

pub fn Progress.first_uncrossed(self, from: Int = 1) -> Int {
  claim result >= from and @stars(result) == 0
  claim every earlier in from..result { @stars(earlier) > 0 }

  var number = from
  while @stars(number) > 0 { number += 1 }

  number
}
