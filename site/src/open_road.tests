test "the road's first 200 ravines are all different" {
  set_time_limit(120s)
  expect Set.of(List.filled_by(200, i => invented_level(21 + i).ravine.puzzle)).size == 200
}

test "any number gives a ravine that takes thought, and always the same one" (offset: u32) {
  set_time_limit(120s)
  ravine = invented_level(21 + Int(offset)).ravine
  expect ravine == invented_level(21 + Int(offset)).ravine
  expect ravine.fewest >= 4 and ravine.puzzle.span <= 20
  expect Set.of(ravine.puzzle.cards.map(card => card.statement)).size == 6
}
