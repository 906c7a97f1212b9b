import ./story

// Scarecrow Pass has three crows and two trees, and is nine feet across. Its cards are "more crows
// than trees" for 2, a shouted lie for 6, "exactly 2 crows" for 3, and a truth for 1.
fn at_scarecrow_pass() -> Attempt { Attempt(story.levels[12].ravine) }

test "a verdict stands, even when the scene changes afterward" {
  var attempt = at_scarecrow_pass()
  attempt.say(0)
  attempt.say(0)
  expect not attempt.turns[0].card().statement.is_true_in(attempt.now.scene)
  expect attempt.turns.map(turn => turn.was_true()) == [true, false]
}

test "taking back a shout restores the nose, the card and the crow" {
  var attempt = at_scarecrow_pass()
  attempt.say(1)
  expect (attempt.now.scene.nose, attempt.now.scene.crows, attempt.now.cards.size) == (7, 2, 3)
  attempt.take_back()
  expect attempt == at_scarecrow_pass()
  attempt.take_back()
  expect attempt == at_scarecrow_pass()
}

test "starting over unsays everything" {
  var attempt = at_scarecrow_pass()
  attempt.say(3)
  attempt.say(1)
  attempt.start_over()
  expect attempt == at_scarecrow_pass()
}

test "striking out a shout brings the crow home, and the later remarks are judged afresh" {
  var attempt = at_scarecrow_pass()
  attempt.say(1)
  attempt.say(1)
  expect attempt.turns[1].was_true() and attempt.now.scene.nose == 4
  expect attempt.strike_out(0) == 1
  expect attempt.turns.map(turn => turn.was_true()) == [false]
  expect (attempt.now.scene.nose, attempt.now.scene.crows) == (4, 3)
  expect attempt.now.cards.map(card => card.mark) == [2, 6, 1]
}

// Shepherd's Leap is eight feet across. It has a truth for 1, lies for 5, 4 and 6, and a truth
// for 2.
test "if the nose fits on the way, he crosses, and the remarks after that go back on the line" {
  var attempt = Attempt(story.levels[2].ravine)
  for index in [3, 1, 1, 1, 0] { attempt.say(index) }
  expect attempt.turns.map(turn => turn.after().scene.nose) == [7, 12, 16, 14, 13]
  expect attempt.strike_out(0) == 1
  expect attempt.now.is_spanned() and attempt.turns.map(turn => turn.card().mark) == [5, 4, 2]
  expect attempt.now.cards.map(card => card.mark) == [1, 6]
}

// This picks each card out by its words, where `strike_out` counts along the line.
fn saying(ravine: Ravine, cards: [Card]) -> Attempt {
  var attempt = Attempt(ravine)
  for card in cards {
    if attempt.now.is_spanned() { break }
    attempt.say(attempt.now.cards.find(card) else panic("that card isn't on the line"))
  }

  attempt
}

// Strikes out each remark of this attempt, and of every one that can follow from it.
fn try_every_strike(attempt: Attempt) {
  if attempt.now.is_spanned() { return }
  for place in 0..attempt.turns.size {
    var struck = attempt, others = attempt.turns.map(turn => turn.card())
    card = others.remove(place)
    index = struck.strike_out(place)
    expect struck == saying(attempt.ravine, others) and struck.now.cards[index] == card
  }

  for index in 0..attempt.now.cards.size {
    var next = attempt
    next.say(index)
    try_every_strike(next)
  }
}

test "striking out any remark, from any position, is as if he had never said it" {
  set_time_limit(120s)
  try_every_strike(Attempt(story.levels[each(2, 10, 14)].ravine))
}
