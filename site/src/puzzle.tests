import ./statement { Clause }

fn offering(cards: List<Card>) -> Puzzle {
  Puzzle { span: 10, scene: Scene { crows: 3, trees: 2, nose: 4 }, cards }
}

test "a lie adds its mark, and a truth takes it away" {
  puzzle = offering([
    Card { statement: :simple(:more(:tree, :crow)), mark: 5 },
    Card { statement: :simple(:more(:crow, :tree)), mark: 3 },
  ])
  expect puzzle.after(0).scene.nose == 9
  expect puzzle.after(1).scene.nose == 1
}

test "a truth can't take more nose than there is" {
  expect offering([Card { statement: :simple(:nose_even), mark: 9 }]).after(0).scene.nose == 0
}

test "a lie that comes true by being told is still a lie" {
  boast = Clause.nose_longer_than(6)
  told = offering([
    Card { statement: :simple(boast), mark: 5 },
    Card { statement: :simple(:just_lied), mark: 2 },
  ]).after(0)
  expect told.scene.nose == 9 and boast.is_true_in(told.scene)
  expect told.after(0).scene.nose == 7
}

test "a shout is judged before its crow has flown" {
  shouted =
    offering([Card { statement: :simple(:more(:crow, :tree)), mark: 1, voice: :shouted }]).after(0)
  expect (shouted.scene.nose, shouted.scene.crows) == (3, 2)
}

test "a song is judged before its sheep has come, and doesn't itself mention the sheep" {
  sung = offering([
    Card { statement: :simple(:more(:tree, :crow)), mark: 1, voice: :sung },
    Card { statement: :simple(:exactly(1, :sheep)), mark: 2, voice: :sung },
  ])
  expect (sung.after(1).scene.nose, sung.after(1).scene.sheep) == (6, 1)
  expect (sung.after(0).after(0).scene.nose, sung.after(0).after(0).scene.sheep) == (3, 2)
  expect not Clause.just_mentioned(:sheep).is_true_in(sung.after(0).scene)
}

test "no sixth sheep comes, and a song scares no crow" {
  song = Card { statement: :simple(:nose_odd), mark: 1, voice: :sung }
  puzzle = Puzzle { span: 10, scene: Scene { crows: 3, sheep: each(4, 5) }, cards: [song] }
  expect (puzzle.after(0).scene.sheep, puzzle.after(0).scene.crows) == (5, 3)
}

test "only the exact length spans the gap, and then there's no more to say" {
  puzzle = offering([5, 6, 7].map(mark => Card { statement: :simple(:nose_odd), mark }))
  expect not puzzle.after(each(0, 2)).is_spanned()
  expect puzzle.after(2).can_say(0)
  expect puzzle.after(1).is_spanned() and not puzzle.after(1).can_say(0)
}
