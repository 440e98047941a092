import ../rules/charm { Syllable }
import ../rules/search { shortest_route }
import ../rules/squares { Squares }
import ./standard { meets_standard }

test "every flood passes the proved check" {
  set_time_limit(2m)
  for flood in each(Grade.all).floods() { expect meets_standard(flood_puzzle(flood), flood.grade) }
}

// The rest take each rule from the README's words, and play with plain sets of squares.
type Ducks = Set<(Int, Int)>

fn plain(squares: Squares) -> Ducks { Set.of(squares.list().map(it => (it.x, it.y))) }

fn puzzles(grade: Grade) -> List<Puzzle> { grade.floods().map(flood_puzzle) }

fn plain_cast(water: Ducks, ducks: Ducks, charm: [Syllable]) -> Ducks {
  var landed = Ducks()
  for square in water {
    copies = charm.count(syllable => ducks.has((square.0 - syllable.dx, square.1 - syllable.dy)))
    if copies % 2 == 1 { _ = landed.add(square) }
  }

  landed
}

test "each flood has its grade's pond, flock and par, and wants one to five ducks" {
  (grade, side, ducks, par) =
    each((Grade.drizzle, 7, 15, 2), (Grade.downpour, 9, 30, 3), (Grade.deluge, 11, 50, 4))
  expect codes_for(grade).lines().size == 100
  for puzzle in puzzles(grade) {
    start = puzzle.start()
    expect start.pond.side == side and puzzle.par() == par
    expect plain(start.now().flock).size >= ducks and 1 <= plain(puzzle.target()).size <= 5
    for squares in [plain(start.pond.water), plain(start.now().flock)] {
      for (x, y) in squares { expect squares.has((side - 1 - x, y)) }
    }
  }
}

test "each flood is solved in par with fewer ducks after every spell, and no sooner" {
  set_time_limit(2m)
  for puzzle in puzzles(each(Grade.all)) {
    var ducks = plain(puzzle.start().now().flock)
    for step in puzzle.recipe.steps[1..] {
      next = plain_cast(plain(puzzle.recipe.pond.water), ducks, step.charm)
      expect next.size < ducks.size
      ducks = next
    }

    expect ducks == plain(puzzle.target())
    expect shortest_route(puzzle.start(), puzzle.target(), puzzle.par() - 1) is none
  }
}

// Plays every greedy game side by side, a spell at a time.
fn greed_makes_par(puzzle: Puzzle) -> Bool {
  (start, water) = (puzzle.start(), plain(puzzle.recipe.pond.water))
  var games: List<(List<Syllable>, Ducks)> = [(start.now().charm, plain(start.now().flock))]
  for _ in 0..puzzle.par() {
    games = games.flat_map(((charm, ducks)) => {
      var choices = List<(List<Syllable>, Ducks)>()
      for slot in 0..charm.size {
        for syllable in start.vocabulary.filter(it => it != charm[slot]) {
          next = charm[..slot] + [syllable] + charm[slot + 1..]
          left = plain_cast(water, ducks, next)
          if left.size > 0 { choices.push((next, left)) }
        }
      }

      choices.filter(choice => choices.all(other => choice.1.size <= other.1.size))
    })

    if games.any(game => game.1 == plain(puzzle.target())) { return true }
  }

  false
}

test "always leaving the fewest ducks solves some Drizzles, but no Downpour or Deluge" {
  set_time_limit(2m)
  grade = each(Grade.all)
  expect puzzles(grade).any(greed_makes_par) == (grade == :drizzle)
}

// The flock's eight turns and flips, each moved into the corner.
fn likenesses(flock: Squares) -> Set<List<(Int, Int)>> {
  var found = Set<List<(Int, Int)>>()
  for (across, down) in [(1, 1), (1, -1), (-1, 1), (-1, -1)] {
    flipped = flock.list().map(duck => (duck.x * across, duck.y * down))
    left = flipped.map(duck => duck.0).min() else panic("there are ducks")
    top = flipped.map(duck => duck.1).min() else panic("there are ducks")
    _ = found.add(flipped.map(((x, y)) => (x - left, y - top)).sorted())
    _ = found.add(flipped.map(((x, y)) => (y - top, x - left)).sorted())
  }

  found
}

fn different(flocks: [Squares]) -> Int {
  var seen = Set<List<(Int, Int)>>(), count = 0
  for flock in flocks {
    var is_new = true
    for likeness in likenesses(flock) {
      if not seen.add(likeness) { is_new = false }
    }

    count += Int(is_new)
  }

  count
}

test "no two floods start with the same flock, even turned, flipped or moved" {
  starts = Grade.all.flat_map(puzzles).map(puzzle => puzzle.start().now().flock)
  expect different(starts) == 300
  expect different(starts + [starts[0].shifted(1, 1)]) == 300
}

test "each grade has 40 different wanted flocks, and rocks in half of its ponds" {
  floods = puzzles(each(Grade.all))
  expect different(floods.map(puzzle => puzzle.target())) >= 40
  expect floods.count(puzzle => not puzzle.recipe.pond.rocks().is_empty()) >= 50
}
