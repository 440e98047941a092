// What becomes of each copy in a cast, so that the page can show it. `Pond.cast` alone decides the
// next flock, and `forecast_comes_true` proves that this account agrees with it.
import ./charm { Syllable }
import ./pond { Pond, copies_landing }
import ./squares { Square, Squares, is_in_reading_order, is_on_grid }

// One copy's journey. `slot` is the place in the charm of the syllable that sent it.
pub data Flight { from: Square, to: Square, slot: Int }

pub data Landing { square: Square, copies: Int, is_rock: Bool }

pub fn Landing.leaves_duck(self) -> Bool { not @is_rock and @copies % 2 == 1 }

pub fn Landing.pairs(self) -> Int {
  if @is_rock { 0 } else { @copies / 2 }
}

pub data Outcome { flights: List<Flight>, landings: List<Landing> }

pub fn Outcome.new(pond: Pond, flock: Squares, charm: [Syllable]) -> Outcome {
  claim result.flights.size == flock.count() * charm.size
  claim every landing in result.landings {
    landing.copies == copies_sent(flock.list(), charm, landing.square)
      and landing.is_rock == pond.is_rock(landing.square.x, landing.square.y)
  }

  claim every square: Square {
    copies_sent(flock.list(), charm, square) == 0
      or any landing in result.landings { landing.square == square }
  }

  var flights = List<Flight>(), arrivals = Map<Square, Int>()
  ducks = flock.list()
  for done, from in ducks {
    invariant flights.size == done * charm.size
    invariant every square: Square {
      (arrivals.get(square) else 0) == copies_sent(ducks[..done], charm, square)
    }

    for slot, syllable in charm {
      invariant flights.size == done * charm.size + slot
      invariant every square: Square {
        (arrivals.get(square) else 0)
          == copies_sent(ducks[..done], charm, square) + copies_of(from, charm[..slot], square)
      }

      to = Square { x: from.x + syllable.dx, y: from.y + syllable.dy }
      flights.push(Flight { from, to, slot })
      arrivals.get_or_insert(to, 0) += 1
    }
  }

  landings = arrivals.map((square, copies) => {
    Landing { square, copies, is_rock: pond.is_rock(square.x, square.y) }
  })

  Outcome { flights, landings }
}

pub fn Outcome.survivors(self) -> Set<Square> {
  claim every square: Square {
    result.has(square)
      == any landing in @landings { landing.square == square and landing.leaves_duck() }
  }

  Set.of(@landings.filter(landing => landing.leaves_duck()).map(landing => landing.square))
}

pub fn Outcome.ducks(self) -> Int { @survivors().size }

pub fn Outcome.vanished(self) -> Int { 2 * @landings.sum(landing => landing.pairs()) }

pub fn Outcome.lost(self) -> Int {
  @landings.sum(landing => if landing.is_rock { landing.copies } else { 0 })
}

// The forecast and the animation leave ducks on exactly the squares that the real cast does.
pub proof fn forecast_comes_true(pond: Pond, flock: Squares, charm: [Syllable], square: Square) {
  claim Outcome(pond, flock, charm).survivors().has(square)
    == pond.cast(flock, charm).has(square.x, square.y)

  if is_on_grid(square.x, square.y) { sent_is_landing(flock, charm, square) }
}

// This counts copies duck by duck, where `copies_landing` counts them syllable by syllable.
spec fn copies_sent(ducks: [Square], charm: [Syllable], to: Square) -> Int {
  ducks.sum(duck => copies_of(duck, charm, to))
}

spec fn copies_of(duck: Square, charm: [Syllable], to: Square) -> Int {
  charm.count(syllable => duck.x + syllable.dx == to.x and duck.y + syllable.dy == to.y)
}

proof fn sent_is_landing(flock: Squares, charm: [Syllable], to: Square) {
  require is_on_grid(to.x, to.y)
  claim copies_sent(flock.list(), charm, to) == copies_landing(flock, charm, to.x, to.y)

  if charm.last() is some(last) {
    sent_is_landing(flock, charm[..charm.size - 1], to)
    last_syllable_sends_one(flock.list(), charm, to, Square {
      x: to.x - last.dx,
      y: to.y - last.dy,
    })
  }
}

proof fn last_syllable_sends_one(ducks: [Square], charm: [Syllable], to: Square, from: Square) {
  require is_in_reading_order(ducks)
  require charm.last() is some(last) and from.x + last.dx == to.x and from.y + last.dy == to.y
  claim copies_sent(ducks, charm, to)
    == copies_sent(ducks, charm[..charm.size - 1], to) + Int(ducks.has(from))

  if ducks.size > 0 {
    last_syllable_sends_one(ducks[..ducks.size - 1], charm, to, from)
  }
}
