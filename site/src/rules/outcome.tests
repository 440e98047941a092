import ./charm { Charm }
import ./drawings { flock }
import ./samples { AnyPond }

test "copies that meet on a rock are lost, and don't count as a pair" {
  var pond = Pond(5)
  pond.toggle_rock(1, 0)
  outcome = Outcome(pond, flock("D.D.D"), [:wad, :eek, :sop])
  expect (outcome.flights.size, outcome.vanished(), outcome.lost(), outcome.ducks()) == (9, 2, 4, 3)
}

test "every copy is accounted for, and the ducks are those of the real cast" (
  drawn: AnyPond,
  charm: Charm,
) {
  (pond, ducks) = (drawn.pond(), drawn.ducks())
  outcome = Outcome(pond, ducks, charm)
  expect outcome.survivors().same_as(Set.of(pond.cast(ducks, charm).list()))
  expect outcome.ducks() + outcome.vanished() + outcome.lost() == ducks.count() * charm.size
}
