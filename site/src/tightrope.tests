import ./puzzle { Card }
import ./statement { Scene }
import ./toy_cards { lie, truth }

fn is_tightrope(span: Int, cards: List<Card>) -> Bool {
  ravine = Ravine.from(Puzzle { span, scene: Scene {}, cards }) else panic("it can't be spanned")
  Tightrope.from(Level { billing: :high_road, sky: :noon, name: "", advice: "", ravine })
    is not none
}

test "one shortest way with a truth in it will do, though there are longer ones" {
  expect is_tightrope(7, [truth(3), lie(9), truth(4), lie(4)])
}

test "the same cards in another order are a second way" {
  expect not is_tightrope(9, [truth(1), lie(9)])
}

test "a way by lies alone spoils it, even if that isn't the shortest" {
  expect not is_tightrope(7, [truth(3), lie(9), lie(1), lie(2), lie(3)])
  expect not is_tightrope(7, [lie(6)])
}
