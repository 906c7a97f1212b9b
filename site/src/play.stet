// The play at a ravine: its id, the attempt on it, the line of cards and the cricket's help.
// They're one value so that no handler can put them out of step.
import json { Json }
import ./attempt { Attempt, Turn }
import ./hint { Hint, hint_for }
import ./level { Level }
import ./line
import ./progress { Award, Progress }
import ./ravine_id { RavineId }
import ./road
import ./solver { is_solvable_within }

pub type Play {
  pub readonly id: RavineId,
  pub readonly level: Level,
  pub readonly attempt: Attempt,
  pub readonly steps: Int = 0,
  pub readonly shown_hint: Hint? = none,
  had_hint: Bool = false,
}
  // The attempt is on the ravine that has this id.
  claim @level == road.level_of(@id) and @attempt.ravine == @level.ravine
  // A hint that's on show is never stale, and has been paid for.
  claim if @shown_hint is some(hint) {
    @had_hint and not @attempt.now.is_spanned() and hint == hint_for(@attempt)
  }
  // No move changes the ravine, and only asking the cricket changes whether he has helped.
  claim every method { @id == old @id }
  claim every method except [ask_cricket] { @had_hint == old @had_hint }
  // A crossing is final.
  claim every method {
    if old @attempt.now.is_spanned() { @attempt == old @attempt }
  }

pub fn Play.new(id: RavineId) -> Play {
  claim result.id == id and result.is_fresh()

  level = road.level_of(id)
  Play { id, level, attempt: Attempt(level.ravine) }
}

// What's kept of an unfinished attempt. The position isn't, since replaying the route gives it.
pub data Bookmark { route: List<Int>, had_hint: Bool }
pub Bookmark is Json { is_saved = true }

// Crossing ends the attempt, so there's then nothing to keep.
pub fn Play.bookmark(self) -> Bookmark? {
  claim (result is none) == @is_across()

  if @is_across() { return none }
  Bookmark { route: @attempt.route(), had_hint: @had_hint }
}

// Opens a ravine where a bookmark left it, or fresh if that's no unfinished attempt on it.
pub fn Play.resume(id: RavineId, bookmark: Bookmark?) -> Play {
  claim result.id == id and result.steps == 0 and result.shown_hint is none
  claim result.bookmark() == bookmark or result.is_fresh()

  // Whatever was kept, it wins nothing until he crosses.
  claim result.award() is none

  fresh = Play(id)
  kept = bookmark else return fresh
  attempt = Attempt.replay(fresh.level.ravine, kept.route) else return fresh
  if attempt.now.is_spanned() { return fresh }
  Play { ..fresh, attempt, had_hint: kept.had_hint }
}

// Leaving and coming back changes nothing about an unfinished attempt, and doesn't forget its hint.
pub proof fn comes_back_as_left(left: Play) {
  require not left.is_across()
  claim if Play.resume(left.id, left.bookmark()) returns back {
    back.attempt == left.attempt and back.had_hint == left.had_hint
  }
}

// A new attempt on the same ravine. It has had no hint, so it can only follow a crossing.
pub fn Play.again(self) -> Play {
  require @is_across()
  claim result.id == @id and result.is_fresh()

  Play { id: @id, level: @level, attempt: Attempt(@level.ravine) }
}

spec fn Play.is_fresh(self) -> Bool { @attempt.turns.is_empty() and @steps == 0 and not @had_hint }

// The index of the card in the spotlight.
pub fn Play.current(self) -> Int? {
  spec size = @attempt.now.cards.size
  claim if result is some(index) {
    0 <= index < size and (@steps - index) % size == 0
  } else {
    size == 0
  }

  line.current(@steps, @attempt.now.cards.size)
}

pub fn Play.is_across(self) -> Bool {
  claim result == (@attempt.now.scene.nose == @level.ravine.puzzle.span)

  @attempt.now.is_spanned()
}

pub fn Play.award(self) -> Award? {
  spec puzzle = road.level_of(@id).ravine.puzzle
  claim (result is not none) == (@attempt.now.scene.nose == puzzle.span)
  claim if result is some(award) {
    award.is_unaided != @had_hint
      and award.is_brief == not is_solvable_within(puzzle, @attempt.turns.size - 1)
  }

  Award.won_by(@attempt, @had_hint)
}

// `progress` has to be that of this ravine's own road.
pub fn Play.add_stars_to(self, edit progress: Progress) {
  claim if not @is_across() { identical(progress, old progress) }
  claim if @award() is some(award) {
    progress.stars(@id.number()) == max(old progress.stars(@id.number()), award.stars())
  }

  // No star is ever lost, or given to another ravine.
  claim progress.stars(@id.number()) >= old progress.stars(@id.number())
  claim every other: Int {
    other == @id.number() or progress.stars(other) == (old progress).stars(other)
  }

  if @award() is some(award) { progress.record(@id.number(), award.stars()) }
}

pub fn Play.wind(edit self, distance: Int) {
  claim identical(self, Play { ..old self, steps: @steps }) and @steps == old @steps + distance

  @steps += distance
}

pub fn Play.bring_to_spotlight(edit self, index: Int) {
  require 0 <= index < @attempt.now.cards.size
  claim identical(self, Play { ..old self, steps: @steps }) and @current() == index

  @wind(line.steps_to(index, @steps, @attempt.now.cards.size))
}

// Says the card in the spotlight. Returns none if he's across, or has run out of cards.
pub fn Play.speak(edit self) -> Turn? {
  claim (result is none) == (old @is_across() or old @attempt.now.cards.is_empty())
  claim if result is none { identical(self, old self) }
  claim if result is some(turn) {
    turn.index == old @current()
      and turn.before == old @attempt.now
      and @attempt.turns == old @attempt.turns + [turn]
  }

  // The card that was next on the line takes its place.
  claim if result is some(turn) and @current() is some(next) {
    @attempt.now.cards[next] == (turn.before.cards.get(turn.index + 1) else turn.before.cards[0])
  }

  index = try @current()
  if @is_across() { return none }
  @shown_hint = none
  @attempt.say(index)
  @steps = index
  @attempt.turns.last()
}

// Unsays the last card, if there is one and he isn't across, and returns it to the spotlight.
pub fn Play.take_back(edit self) {
  claim if not old @is_across() and (old @attempt.turns).last() is some(turn) {
    @attempt.turns + [turn] == old @attempt.turns and @current() == turn.index
  } else {
    identical(self, old self)
  }

  if @is_across() { return }
  @steps = @attempt.turns.last()?.index else return
  @shown_hint = none
  @attempt.take_back()
}

// Unsays the remark at `place` in the transcript, and returns its card to the spotlight. The later
// remarks are said again, which may take him across.
pub fn Play.strike_out(edit self, place: Int) {
  require not @is_across() and 0 <= place < @attempt.turns.size
  spec said = (old @attempt.turns).map(turn => turn.card())
  spec others = said[..place] + said[place + 1..]
  claim @current() is some(index) and @attempt.now.cards[index] == said[place]
  claim @shown_hint is none

  // He has said all the other remarks, in order, or as many of them as took him across.
  claim @attempt.turns.map(turn => turn.card())
    == if @is_across() { others[..@attempt.turns.size] } else { others }

  @shown_hint = none
  @steps = @attempt.strike_out(place)
}

// Striking out the last remark is just the same as taking it back.
pub proof fn last_strike_is_take_back(play: Play) {
  require not play.is_across() and not play.attempt.turns.is_empty()
  claim play.struck_out(play.attempt.turns.size - 1) == play.taken_back()
}

spec fn Play.struck_out(self, place: Int) -> Play {
  require not @is_across() and 0 <= place < @attempt.turns.size

  var play = self
  play.strike_out(place)
  play
}

spec fn Play.taken_back(self) -> Play {
  var play = self
  play.take_back()
  play
}

pub fn Play.start_over(edit self) {
  require not @is_across()
  claim @attempt.turns.is_empty() and @steps == 0

  @shown_hint = none
  @attempt.start_over()
  @steps = 0
}

pub fn Play.ask_cricket(edit self) {
  claim @attempt == old @attempt
  claim if @is_across() { identical(self, old self) } else { @shown_hint is not none }
  claim if @shown_hint is some(:say(index)) { @current() == index }

  if @is_across() { return }
  answer = hint_for(@attempt)
  @shown_hint = answer
  @had_hint = true
  if answer is :say(index) { @bring_to_spotlight(index) }
}
