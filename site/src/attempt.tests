import ./story

// Scarecrow Pass has three crows and two trees, and is nine feet across. Its cards are "more crows
// than trees" for 2, a shouted lie for 6, "exactly 2 crows" for 3, and a truth for 1.
fn at_scarecrow_pass() -> Attempt { Attempt(story.levels[12].ravine) }

test "a verdict stands, even when the scene changes afterward" {
  var attempt = at_scarecrow_pass()
  attempt.say(0)
  attempt.say(0)
  expect not attempt.turns[0].card().statement.is_true_in(attempt.now.scene)
  expect attempt.turns.map(turn => turn.was_true()) == [true, false]
}

test "taking back a shout restores the nose, the card and the crow" {
  var attempt = at_scarecrow_pass()
  attempt.say(1)
  expect (attempt.now.scene.nose, attempt.now.scene.crows, attempt.now.cards.size) == (7, 2, 3)
  attempt.take_back()
  expect attempt == at_scarecrow_pass()
  attempt.take_back()
  expect attempt == at_scarecrow_pass()
}

test "starting over unsays everything" {
  var attempt = at_scarecrow_pass()
  attempt.say(3)
  attempt.say(1)
  attempt.start_over()
  expect attempt == at_scarecrow_pass()
}
