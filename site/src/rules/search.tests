import ./charm { Syllable }
import ./drawings { flock }
import ./pond { Pond }
import ./samples { one_duck }

test "a route is found only if the search looks far enough" {
  expect shortest_route(one_duck(), flock("..D.."), 2) == []
  expect shortest_route(one_duck(), flock("..DD."), 2) == [Change { slot: 0, syllable: :eek }]
  expect shortest_route(one_duck(), flock(".D.D."), 1) is none
  expect shortest_route(one_duck(), flock(".D.D."), 2)?.size == 2
  expect shortest_route(one_duck(), flock("..... ..D.."), 4) is none
}

type Slot = Int where 0 <= it < 3

test "the route is legal, reaches the flock, and is no longer than any other" (
  tries: [(Slot, Syllable); 3],
) {
  start =
    Series(Pond(5), [:noo, :wad, :quack, :eek, :dab], [:quack, :eek, :noo], flock("... ... ..D"))
  var played = copy start
  for (slot, syllable) in tries { _ = played.cast(Change { slot, syllable }) }

  found = shortest_route(start, played.now().flock, 3) else panic("there is a route")
  var replay = copy start
  expect replay.cast_all(found) and replay.now().flock == played.now().flock
  expect found.size <= played.spells()
}
