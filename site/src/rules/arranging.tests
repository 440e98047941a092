import ./drawings { flock }

const middle = Square { x: 1, y: 1 }

test "a duck and a rock take each other's place, and each takes itself away" {
  rocky = with_piece(lone_duck(3, 2), :rock, middle)
  expect rocky.pond.rocks() == [middle] and rocky.now().flock.is_empty()
  expect with_piece(rocky, :duck, middle) == lone_duck(3, 2)
  expect with_piece(rocky, :rock, middle) == with_piece(lone_duck(3, 2), :duck, middle)
}

test "a pond is resized around its middle" {
  large = with_side(with_piece(lone_duck(3, 2), :rock, Square { x: 2, y: 0 }), 7)
  expect large.pond.rocks() == [Square { x: 4, y: 2 }] and large.now().flock == flock(". . . ...D")
  small = with_side(with_piece(large, :duck, Square { x: 0, y: 0 }), 3)
  expect small.pond.rocks() == [Square { x: 2, y: 0 }] and small.now().flock == flock(". .D")
}

test "a whisper changes one syllable, and leaves the ducks and rocks where they are" {
  rocky = with_piece(lone_duck(3, 3), :rock, Square { x: 2, y: 0 })
  whispered = with_whisper(rocky, Change { slot: 1, syllable: :dab }) else panic("it's legal")
  expect whispered.spells() == 0 and whispered.now().charm == [:wad, :dab, :noo]
  expect whispered.pond == rocky.pond and whispered.now().flock == flock(". .D")
}

test "a whisper has to change a syllable that the charm has" {
  (slot, syllable) = each((0, Syllable.wad), (-1, Syllable.dab), (3, Syllable.dab))
  expect with_whisper(lone_duck(3, 3), Change { slot, syllable }) is none
}

test "nothing can be whispered between one spell and the next" {
  var series = lone_duck(3, 3)
  expect series.cast(Change { slot: 2, syllable: :sop })
  expect with_whisper(series, Change { slot: each(0..3), syllable: :fizz }) is none
}
