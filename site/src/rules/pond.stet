// The pond, and what a charm does to the ducks on it.
import ./charm { Syllable }
import ./squares { Square, Squares, is_in_reading_order, is_on_grid }

pub type Side = Int where 3 <= it <= 15

// Whatever isn't water is rock, and that includes the whole bank around the pond.
pub type Pond { pub readonly side: Side, pub readonly water: Squares }
  claim every x: Int, y: Int {
    if @water.has(x, y) { @contains(x, y) }
  }

// A pond with no rocks but its bank.
pub fn Pond.new(side: Side) -> Pond {
  claim result.side == side
  claim every x: Int, y: Int { result.water.has(x, y) == result.contains(x, y) }

  var water = Squares()
  for y in 0..side {
    for x in 0..side { water.toggle(x, y) }
  }

  Pond { side, water }
}

pub fn Pond.contains(self, x: Int, y: Int) -> Bool { 0 <= x < @side and 0 <= y < @side }

pub fn Pond.is_rock(self, x: Int, y: Int) -> Bool {
  // The bank is rock all the way around.
  claim if x < 0 or y < 0 or x >= @side or y >= @side { result }

  not @water.has(x, y)
}

pub fn Pond.toggle_rock(edit self, x: Int, y: Int) {
  require @contains(x, y)
  claim @side == old @side
  claim every other_x: Int, other_y: Int {
    @is_rock(other_x, other_y)
      == ((old self).is_rock(other_x, other_y) != (other_x == x and other_y == y))
  }

  @water.toggle(x, y)
}

// A syllable brings a copy to this square if there's a duck one offset back from it.
pub spec fn copies_landing(flock: Squares, charm: [Syllable], x: Int, y: Int) -> Int {
  charm.count(syllable => flock.has(x - syllable.dx, y - syllable.dy))
}

// The flock that's left once the charm has been cast.
pub fn Pond.cast(self, flock: Squares, charm: [Syllable]) -> Squares {
  claim every x: Int, y: Int {
    result.has(x, y) == (not @is_rock(x, y) and copies_landing(flock, charm, x, y) % 2 == 1)
  }

  var landed = Squares()
  for said, syllable in charm {
    invariant every x: Int, y: Int {
      if is_on_grid(x, y) {
        landed.has(x, y) == (copies_landing(flock, charm[..said], x, y) % 2 == 1)
      }
    }

    landed.toggle_all(flock.shifted(syllable.dx, syllable.dy))
  }

  landed.keep_only(@water)
  landed
}

// The rocks that are in the water, without the bank.
pub fn Pond.rocks(self) -> List<Square> {
  claim every square: Square {
    result.has(square) == (@contains(square.x, square.y) and not @water.has(square.x, square.y))
  }

  claim is_in_reading_order(result)

  Pond(@side).water.list().filter(square => @is_rock(square.x, square.y))
}
