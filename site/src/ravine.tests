import ./statement { Scene }
import ./toy_cards { lie }

fn fewest_for(span: Int) -> Int? {
  Ravine.from(Puzzle { span, scene: Scene { nose: 1 }, cards: [lie(2), lie(4)] })?.fewest
}

test "a ravine can be made only of a gap that the cards span" {
  expect [3, 5, 7].map(fewest_for) == [1, 1, 2]
  expect fewest_for(each(0, 1, 2, 4, 6, 8)) is none
}
