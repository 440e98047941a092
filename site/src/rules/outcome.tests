import ./charm { Charm }
import ./drawings { flock }
import ./pond { Side }

test "copies that meet on a rock are lost, and don't count as a pair" {
  var pond = Pond(5)
  pond.toggle_rock(1, 0)
  outcome = Outcome(pond, flock("D.D.D"), [:wad, :eek, :sop])
  expect (outcome.flights.size, outcome.vanished(), outcome.lost(), outcome.ducks()) == (9, 2, 4, 3)
}

type Place = Int where 0 <= it < 15

test "every copy is accounted for, and the ducks are those of the real cast" (
  side: Side,
  rocks: List<(Place, Place)>,
  places: List<(Place, Place)>,
  charm: Charm,
) {
  var pond = Pond(side), ducks = Squares()
  for (x, y) in rocks { pond.toggle_rock(x % side, y % side) }
  for (x, y) in places { ducks.toggle(x % side, y % side) }

  outcome = Outcome(pond, ducks, charm)
  expect outcome.survivors().same_as(Set.of(pond.cast(ducks, charm).list()))
  expect outcome.ducks() + outcome.vanished() + outcome.lost() == ducks.count() * charm.size
}
