import ./drawings { flock }

const middle = Square { x: 1, y: 1 }

test "a duck and a rock take each other's place, and each takes itself away" {
  rocky = with_piece(lone_duck(3, 2), :rock, middle)
  expect rocky.pond.rocks() == [middle] and rocky.now().flock.is_empty()
  expect with_piece(rocky, :duck, middle) == lone_duck(3, 2)
  expect with_piece(rocky, :rock, middle) == with_piece(lone_duck(3, 2), :duck, middle)
}

test "a pond is resized around its middle" {
  large = with_side(with_piece(lone_duck(3, 2), :rock, Square { x: 2, y: 0 }), 7)
  expect large.pond.rocks() == [Square { x: 4, y: 2 }] and large.now().flock == flock(". . . ...D")
  small = with_side(with_piece(large, :duck, Square { x: 0, y: 0 }), 3)
  expect small.pond.rocks() == [Square { x: 2, y: 0 }] and small.now().flock == flock(". .D")
}
