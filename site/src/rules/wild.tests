// The highest seed is that of the pond for 9999-12-31.
type Seed = Int where 0 <= it <= 99_991_231

fn expect_sound(puzzle: Puzzle) {
  var attempt = puzzle.start()
  expect attempt.cast_all(puzzle.recipe.changes()) and puzzle.is_solved_by(attempt)
  expect 3 <= puzzle.par() <= 4 and puzzle.target().count() >= 1
  expect shortest_route(puzzle.start(), puzzle.target(), puzzle.par() - 1) is none
}

test "each of the first wild ponds is solved by its recipe, and by nothing shorter" {
  expect_sound(wild_puzzle(each(0..60)))
}

test "so is the pond from any other seed" (seed: Seed) { expect_sound(wild_puzzle(seed)) }

test "a wild pond may want just a duck or three" {
  (seed, ducks) = each((70, 1), (102, 3), (209, 3), (271, 3))
  puzzle = wild_puzzle(seed)
  expect puzzle.target().count() == ducks
  expect_sound(puzzle)
}

test "a seed always gives the same pond, and other seeds mostly give other ponds" {
  expect wild_puzzle(7) == wild_puzzle(7)
  expect Set.of(List.filled_by(20, seed => wild_puzzle(seed).target().list())).size >= 18
}
