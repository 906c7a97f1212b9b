import ./puzzle { Card }
import ./statement { Scene }
import ./toy_cards { lie, truth }

fn gap(span: Int, cards: List<Card>) -> Puzzle { Puzzle { span, scene: Scene {}, cards } }

test "the shortest route wins, even if a longer one comes first" {
  expect shortest_route(gap(7, [lie(1), lie(2), lie(3), lie(6)])) == [3]
}

test "a route can overshoot and come back" {
  expect shortest_route(gap(7, [truth(3), lie(9)])) == [1, 0]
}

test "a card can't be said twice" { expect shortest_route(gap(7, [lie(3), lie(4)])) is none }

test "a nose that fits needs no cards, and one that doesn't is stuck without them" {
  expect shortest_route(gap(1, [lie(2)])) == []
  expect shortest_route(gap(2, [])) is none
}

test "a card about the nose is said while it's still a lie" {
  boast = Card { statement: :simple(:nose_longer_than(2)), mark: 3 }
  expect shortest_route(gap(8, [lie(4), boast])) == [1, 0]
}
