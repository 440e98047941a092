// The ponds and games that several modules' tests start from.
import ./charm { Change, Charm, Syllable }
import ./drawings { flock }
import ./pond { Pond, Side }
import ./series { Series }
import ./squares { Squares }

pub fn one_duck() -> Series {
  Series(Pond(5), [:wad, :quack, :eek], [:quack, :quack], flock("..D.."))
}

pub type Coordinate = Int where 0 <= it < 15
pub type Slot = Int where 0 <= it < 5

// A test that takes one of these is run on generated ponds. Each square is wrapped to fit the side,
// and a duck may be on a rock.
pub data AnyPond {
  side: Side,
  rock_squares: List<(Coordinate, Coordinate)>,
  duck_squares: List<(Coordinate, Coordinate)>,
}

pub fn AnyPond.pond(self) -> Pond {
  var pond = Pond(@side)
  for (x, y) in @rock_squares { pond.toggle_rock(x % @side, y % @side) }
  pond
}

pub fn AnyPond.ducks(self) -> Squares {
  var ducks = Squares()
  for (x, y) in @duck_squares { ducks.toggle(x % @side, y % @side) }
  ducks
}

// A game on this pond, with those of the changes that are legal.
pub fn AnyPond.played(self, charm: Charm, tries: [(Slot, Syllable)]) -> Series {
  var series = Series(@pond(), Syllable.all, charm, @ducks())
  for (slot, syllable) in tries { _ = series.cast(Change { slot, syllable }) }
  series
}
