import ./charm { Charm }
import ./drawings { flock }
import ./samples { AnyPond }
import ./squares { Square }

test "each duck is replaced by a copy for each syllable" {
  expect Pond(3).cast(flock("... .D. ..."), [:fizz, :eek]) == flock("D.. ..D ...")
  expect Pond(3).cast(flock("... .D. ..."), [:noo, :quack, :glub]) == flock(".D. .D. D..")
  expect Pond(3).cast(flock("... .D. ..."), [:pip, :wad, :sop, :dab]) == flock("..D D.. .DD")
}

test "two copies on a square vanish, and three leave one duck" {
  expect Pond(5).cast(flock(".D.D."), [:wad, :eek]) == flock("D...D")
  expect Pond(5).cast(flock(".DDD."), [:wad, :quack, :eek]) == flock("D.D.D")
}

test "a syllable that's said twice undoes itself" {
  expect Pond(3).cast(flock(".D."), [:wad, :eek, :wad]) == flock("..D")
  expect Pond(3).cast(flock(".D."), [:wad, :wad]).is_empty()
}

test "copies are lost on a rock, and on every side of the bank" {
  var pond = Pond(3)
  pond.toggle_rock(2, 0)
  expect pond.cast(flock(".D."), [:wad, :eek]) == flock("D..")
  expect pond.cast(flock("D.."), [:wad, :noo]).is_empty()
  expect pond.cast(flock("... ... ..D"), [:sop, :eek]).is_empty()
}

test "a cast agrees with sending each copy by itself" (drawn: AnyPond, charm: Charm) {
  (pond, ducks) = (drawn.pond(), drawn.ducks())
  var survivors = Set<Square>()
  for duck in ducks.list() {
    for syllable in charm {
      to = Square { x: duck.x + syllable.dx, y: duck.y + syllable.dy }
      if pond.is_rock(to.x, to.y) { continue }
      if not survivors.swap_remove(to) { survivors.add(to) }
    }
  }

  after = pond.cast(ducks, charm)
  expect Set.of(after.list()).same_as(survivors) and after.count() == survivors.size
}
