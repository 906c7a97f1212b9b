// The first ravine's cards are a lie for 3, a truth for 1 and a lie for 2. The two lies span it.
fn tell_both_lies(edit play: Play) {
  for index in [0, 1] {
    play.bring_to_spotlight(index)
    expect play.speak()?.index == index
  }
}

test "once he's across, neither a press, taking back nor the cricket can cost him a star" {
  var play = Play(:numbered(1))
  tell_both_lies(edit play)
  expect play.speak() is none
  play.take_back()
  play.ask_cricket()
  expect play.shown_hint is none and play.award()?.stars() == 3
}

test "a hint is paid for until the ravine is played again" {
  var play = Play(:numbered(1))
  play.ask_cricket()
  play.start_over()
  expect play.shown_hint is none and play.award() is none
  tell_both_lies(edit play)
  expect play.award()?.stars() == 2
  expect play.again() == Play(:numbered(1))
}

test "a line that's wound backward says the card in the spotlight too" {
  var play = Play(:numbered(1))
  play.wind(-4)
  expect play.speak()?.card().mark == 2
  expect play.current() == 0
  play.take_back()
  expect play.current() == 2 and play.attempt == Play(:numbered(1)).attempt
}

test "stars are added only once he's across" {
  var play = Play(:numbered(1)), progress = Progress {}
  play.add_stars_to(edit progress)
  expect progress.best.is_empty()
  tell_both_lies(edit play)
  play.add_stars_to(edit progress)
  expect progress.best.size == 1 and progress.stars(1) == 3
}

test "a bookmark brings back the remarks and the hint, but not the line or the cricket's words" {
  var left = Play(:numbered(13))
  left.wind(1)
  _ = left.speak()
  left.ask_cricket()
  left.wind(1)
  expect json.encode(left.bookmark()) == `{"route":[1],"had_hint":true}`
  var back = Play.resume(:numbered(13), left.bookmark())
  expect back.attempt == left.attempt and back.current() == 0 and back.shown_hint is none
  _ = back.speak()
  expect back.award()?.stars() == 2 and back.bookmark() is none
}

// The last two reach the far side, and so aren't unfinished.
test "a bookmark that's no unfinished attempt opens the ravine fresh" {
  routes: List<List<Int>> = [[3], [-1], [1, 2], [1, 0, 0, 0], [0, 1], [0, 1, 0]]
  for route in routes {
    expect Play.resume(:numbered(1), Bookmark { route, had_hint: true }) == Play(:numbered(1))
  }
}

test "striking out the last remark is the same as taking it back, with a hint on show too" {
  var struck = Play(:numbered(3))
  for distance in [3, 1] {
    struck.wind(distance)
    _ = struck.speak()
  }

  struck.ask_cricket()
  var taken_back = copy struck
  struck.strike_out(1)
  taken_back.take_back()
  expect struck == taken_back and struck.current() == 0
}
