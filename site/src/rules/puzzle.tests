import ./charm { Change }
import ./drawings { flock }
import ./pond { Pond }

fn after(changes: [Change]) -> Series {
  var series = Series(Pond(5), [:wad, :quack, :eek], [:quack, :eek], flock("..D.."))
  expect series.cast_all(changes)
  series
}

test "the target is what the recipe leaves, and only that flock solves the puzzle" {
  recipe = after([Change { slot: 0, syllable: :wad }])
  puzzle = Puzzle.of(recipe) else panic("that's a puzzle")
  expect puzzle.target() == flock(".D.D.") and puzzle.par() == 1
  expect puzzle.is_solved_by(recipe)
  expect not puzzle.is_solved_by(puzzle.start())
  expect not puzzle.is_solved_by(after([Change { slot: 1, syllable: :wad }]))
}

test "there's no puzzle without a spell, or with no ducks to show" {
  expect Puzzle.of(after([])) is none
  expect Puzzle.of(after([Change { slot: 0, syllable: :eek }])) is none
}
