// How the floods were found, by working backward from a few ducks. The page doesn't use
// this, so a change here alters no flood. A grade's file is what `page_of(grade)` gave.
import random { Rng }
import ../rules/charm { Charm, Syllable, change_between, straight }
import ../rules/code { code_of }
import ../rules/pond { Pond }
import ../rules/puzzle { Puzzle }
import ../rules/series { Series }
import ../rules/squares { Square, Squares }
import ./flood { Grade }
import ./standard { meets_standard, most_wanted }

// With "wad" and "eek" left alone, changes among these keep both sides of a flock matching.
const upright: List<Syllable> = [:noo, :quack, :sop]

// A line for each flood. Each has a starting flock and a wanted flock of its own.
pub fn page_of(grade: Grade) -> Text {
  var rng = random.new(grade.side)
  var puzzles = List<Puzzle>(), shapes = Set<List<(Int, Int)>>()
  for flood in grade.floods() {
    // A longer charm has more ways to change, so the later floods are harder.
    length = if flood.number <= 15 { 3 } else if flood.number <= 55 { 4 } else { 5 }
    has_rocks = flood.number % 4 != 1
    loop {
      puzzle = candidate(edit rng, grade, length, has_rocks) else continue
      if puzzles.any(other => other.target() == puzzle.target()) { continue }
      if not shapes.add(shape_of(puzzle.recipe.steps[0].flock)) { continue }
      puzzles.push(puzzle)
      break
    }
  }

  puzzles.map(puzzle => code_of(puzzle.recipe)).join("\n")
}

// This is the same for a flock that's been turned, flipped or moved.
fn shape_of(flock: Squares) -> List<(Int, Int)> {
  var ducks = flock.list().map(duck => (duck.x, duck.y))
  var views = List<List<(Int, Int)>>()
  for turn in 0..8 {
    ducks = ducks.map(((x, y)) => if turn % 2 == 0 { (y, x) } else { (-x, y) }).sorted()
    (left, top) = ducks[0]
    views.push(ducks.map(((x, y)) => (x - left, y - top)))
  }

  views.min() else panic("there are eight")
}

// This is none far more often than not.
fn candidate(edit rng: Rng, grade: Grade, length: Int, has_rocks: Bool) -> Puzzle? {
  var pond = Pond(grade.side)
  if has_rocks {
    for rock in some_pairs(edit rng, pond, rng.between(1, 3)).list() {
      pond.toggle_rock(rock.x, rock.y)
    }
  }

  charms = random_charms(edit rng, length, grade.par)
  var flock = some_pairs(edit rng, pond, rng.between(1, most_wanted))
  if flock.count() > most_wanted { return none }
  for charm in reverse charms[1..] {
    earlier = try flock_before(edit rng, pond, charm, flock)
    if earlier.count() <= flock.count() { return none }
    flock = earlier
  }

  var recipe = Series(pond, straight, charms[0], flock)
  for charm in charms[1..] {
    if not recipe.cast(change_between(recipe.now().charm, charm)) { panic("it's a legal change") }
  }

  puzzle = try Puzzle.of(recipe)
  if meets_standard(puzzle, grade) { puzzle } else { none }
}

// The charm that was last said, and then one for each spell.
fn random_charms(edit rng: Rng, length: Int, spells: Int) -> List<Charm> {
  var syllables: List<Syllable> = [:wad, :eek]
  for _ in 2..length { syllables.push(upright[rng.below(upright.size)]) }

  var charms = List<Charm>()
  while charms.size <= spells {
    syllables[rng.between(2, length - 1)] = upright[rng.below(upright.size)]
    charm = Charm.of(copy syllables) else panic("that's a charm's length")
    if charms.last() != charm { charms.push(charm) }
  }

  charms
}

// Each square of water with its mirror image. A square in the middle column is its own.
fn mirrored_pairs(pond: Pond) -> List<Squares> {
  pond.water.list().filter(square => square.x <= pond.side / 2).map(square => {
    var pair = Squares()
    pair.toggle(square.x, square.y)
    if square.x < pond.side / 2 { pair.toggle(pond.side - 1 - square.x, square.y) }
    pair
  })
}

fn some_pairs(edit rng: Rng, pond: Pond, count: Size) -> Squares {
  var squares = Squares()
  for pair in rng.sample(mirrored_pairs(pond), count) { squares.toggle_all(pair) }
  squares
}

// Some ducks, and the squares on which their cast differs from what it should leave.
type Guess { ducks: Squares, errors: Squares }

// Toggling these ducks toggles the square that it mends, and none that an earlier Remedy mends.
type Remedy { mends: Square, effect: Guess }

// Any one of the mirrored flocks that the charm turns into `after`. Toggling a duck always toggles
// the same squares of a cast, so this is Gaussian elimination, from a guess that's made at random.
fn flock_before(edit rng: Rng, pond: Pond, charm: Charm, after: Squares) -> Squares? {
  var remedies = List<Remedy>()
  var ducks = Squares()
  for pair in mirrored_pairs(pond) {
    if rng.chance(0.5) { ducks.toggle_all(pair) }
    effect = mended(Guess { ducks: pair, errors: pond.cast(pair, charm) }, remedies)
    if effect.errors.list().first() is some(mends) { remedies.push(Remedy { mends, effect }) }
  }

  var errors = pond.cast(ducks, charm)
  errors.toggle_all(after)
  found = mended(Guess { ducks, errors }, remedies)
  if found.errors.is_empty() { found.ducks } else { none }
}

fn mended(take guess: Guess, remedies: [Remedy]) -> Guess {
  for remedy in remedies {
    if guess.errors.has(remedy.mends.x, remedy.mends.y) {
      guess.ducks.toggle_all(remedy.effect.ducks)
      guess.errors.toggle_all(remedy.effect.errors)
    }
  }

  guess
}
