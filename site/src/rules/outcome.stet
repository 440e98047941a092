// What becomes of each copy in a cast, so that the page can show it. `Pond.cast` alone decides the
// next flock, and the tests check that this account agrees with it.
import ./charm { Syllable }
import ./pond { Pond }
import ./squares { Square, Squares }

// One copy's journey. `slot` is the place in the charm of the syllable that sent it.
pub data Flight { from: Square, to: Square, slot: Int }

pub data Landing { square: Square, copies: Int, is_rock: Bool }

pub fn Landing.leaves_duck(self) -> Bool { not @is_rock and @copies % 2 == 1 }

pub fn Landing.pairs(self) -> Int {
  if @is_rock { 0 } else { @copies / 2 }
}

pub data Outcome { flights: List<Flight>, landings: List<Landing> }

pub fn Outcome.new(pond: Pond, flock: Squares, charm: [Syllable]) -> Outcome {
  var flights = List<Flight>(), arrivals = Map<Square, Int>()
  for from in flock.list() {
    for slot, syllable in charm {
      to = Square { x: from.x + syllable.dx, y: from.y + syllable.dy }
      flights.push(Flight { from, to, slot })
      arrivals.get_or_insert(to, 0) += 1
    }
  }

  landings = arrivals.map((square, copies) => {
    Landing { square, copies, is_rock: pond.is_rock(square.x, square.y) }
  })

  Outcome { flights, landings }
}

pub fn Outcome.survivors(self) -> Set<Square> {
  Set.of(@landings.filter(landing => landing.leaves_duck()).map(landing => landing.square))
}

pub fn Outcome.ducks(self) -> Int { @survivors().size }

pub fn Outcome.vanished(self) -> Int { 2 * @landings.sum(landing => landing.pairs()) }

pub fn Outcome.lost(self) -> Int {
  @landings.sum(landing => if landing.is_rock { landing.copies } else { 0 })
}
