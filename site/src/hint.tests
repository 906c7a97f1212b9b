import ./high_road
import ./story

// Does as the cricket says until the gap is spanned.
fn obey(edit attempt: Attempt) {
  while not attempt.now.is_spanned() {
    match hint_for(attempt) {
      :say(index) => attempt.say(index)
      :take_back(count) => for _ in 0..count { attempt.take_back() }
    }
  }
}

test "from the start, the cricket leads across in the fewest statements" {
  for level in story.levels + List.filled_by(30, i => high_road.checked_level(i + 1)) {
    var attempt = Attempt(level.ravine)
    obey(edit attempt)
    expect attempt.turns.size == level.ravine.fewest
  }
}

test "the cricket gets the player out of any muddle" (pick: u8, blunders: List<u8>) {
  var attempt = Attempt(story.levels[Int(pick) % story.levels.size].ravine)
  for blunder in blunders {
    if attempt.now.can_say(0) { attempt.say(Int(blunder) % attempt.now.cards.size) }
  }

  obey(edit attempt)
  expect attempt.now.scene.nose == attempt.ravine.puzzle.span
}
