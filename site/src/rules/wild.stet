// Makes up puzzles, by casting charms at random and keeping the prettiest flock.
//
// People share a wild pond by its number or its date, so no change here may alter the puzzle that a
// seed gives. pinned_puzzles.tests pins them.
import random { Rng }
import ./charm { Change, Charm, slanting, straight }
import ./pond { Pond }
import ./puzzle { Puzzle }
import ./search { every_game_is_tried, shortest_route }
import ./series { Series }
import ./squares { Squares }

const side = 9
const middle = side / 2
const candidates = 80

// The same seed always gives the same puzzle, and its par is the fewest spells that solve it.
pub fn wild_puzzle(seed: Int) -> Puzzle {
  claim 3 <= result.par() <= 4 and result.par_is_fewest()

  var rng = random.new(seed)
  loop {
    start = random_start(edit rng)

    // A longer charm has more ways to change, so it gets a shorter puzzle.
    spells = if start.now().charm.size == 3 { rng.between(3, 4) } else { 3 }
    var puzzles = List<Puzzle>()
    for _ in 0..candidates {
      invariant every puzzle in puzzles { puzzle.is_attempted_by(start) and puzzle.par() == spells }

      if Puzzle.of(wander(edit rng, start, spells)) is some(puzzle) { puzzles.push(puzzle) }
    }

    best = puzzles.max_by(puzzle => appeal(puzzle.target())) else continue
    if shortest_route(start, best.target(), spells - 1) is none {
      prove every attempt: Series {
        if best.is_attempted_by(attempt) and attempt.now().flock == best.target() {
          attempt.spells() >= spells
        }
      } by {
        every_game_is_tried(start, attempt, 0)
      }

      return best
    }
  }
}

// One duck in the middle, with rocks that are mirrored on either side of it.
fn random_start(edit rng: Rng) -> Series {
  var pond = Pond(side)
  for _ in 0..rng.between(1, 3) {
    (x, y) = (rng.between(1, middle - 1), rng.between(1, side - 2))
    pond.toggle_rock(x, y)
    pond.toggle_rock(side - 1 - x, y)
  }

  var ducks = Squares()
  ducks.toggle(middle, middle)
  vocabulary = if rng.chance(0.7) { straight } else { slanting }
  charm = Charm.of(rng.sample(vocabulary, if rng.chance(0.6) { 3 } else { 4 }))
    else panic("that's a charm's length")
  Series(pond, vocabulary, charm, ducks)
}

fn wander(edit rng: Rng, start: Series, spells: Int) -> Series {
  claim result.spells() == max(spells, start.spells()) and result.steps[0] == start.steps[0]
  claim result.pond == start.pond and result.vocabulary == start.vocabulary

  var series = start
  while series.spells() < spells {
    slot = rng.below(series.now().charm.size)
    syllable = rng.choice(series.vocabulary) else panic("there are syllables to choose from")
    _ = series.cast(Change { slot, syllable })
  }

  series
}

// A flock makes a good picture if its sides match, and it isn't just a duck or two. That's only a
// preference: the best of the candidates may still be a single duck.
fn appeal(flock: Squares) -> Int {
  ducks = flock.list()
  is_mirrored = ducks.all(duck => flock.has(side - 1 - duck.x, duck.y))
  is_reflected = ducks.all(duck => flock.has(duck.x, side - 1 - duck.y))
  min(ducks.size, 10) + 6 * Int(is_mirrored) + 3 * Int(is_reflected)
}
