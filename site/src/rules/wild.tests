test "a wild pond is solved by its recipe, and by nothing shorter" {
  puzzle = wild_puzzle(each(0..60))
  var attempt = puzzle.start()
  expect attempt.cast_all(puzzle.recipe.changes()) and puzzle.is_solved_by(attempt)
  expect 3 <= puzzle.par() <= 4 and puzzle.target().count() >= 4
  expect shortest_route(puzzle.start(), puzzle.target(), puzzle.par() - 1) is none
}

test "a seed always gives the same pond, and other seeds give other ponds" {
  expect wild_puzzle(7) == wild_puzzle(7)
  expect Set.of(List.filled_by(20, seed => wild_puzzle(seed).target().list())).size >= 18
}
