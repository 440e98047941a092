import ./charm { Syllable }
import ./drawings { flock }
import ./pond { Pond }

const go_right = Change { slot: 1, syllable: :eek }
const go_down = Change { slot: 1, syllable: :sop }
const go_left = Change { slot: 1, syllable: :wad }

fn after(changes: [Change]) -> Series {
  var series = Series(Pond(5), [:wad, :quack, :eek, :sop], [:quack, :quack], flock("... ... ..D"))
  expect series.cast_all(changes)
  series
}

fn square_of_four() -> Puzzle {
  Puzzle.of(after([go_right, go_down])) else panic("that's a puzzle")
}

test "a hint follows the recipe, or finishes the player's own way" {
  expect advise(square_of_four(), after([])) == :make(go_right)
  expect advise(square_of_four(), after([go_right])) == :make(go_down)
  expect advise(square_of_four(), after([go_down])) == :make(go_right)
  expect advise(square_of_four(), after([go_down, go_right])) is none
}

test "a hint takes back only the spells that went astray" {
  expect advise(square_of_four(), after([go_left])) == :take_back(1)
  expect advise(square_of_four(), after([go_down, go_left])) == :take_back(1)
  expect advise(square_of_four(), after([go_left, go_down, go_right])) == :take_back(3)
}

type Slot = Int where 0 <= it < 2

test "following the hints solves the puzzle within par, from anywhere" (
  recipe: [(Slot, Syllable); 10],
  wandering: List<(Slot, Syllable)>,
) {
  var series = after([])
  for (slot, syllable) in recipe { _ = series.cast(Change { slot, syllable }) }
  puzzle = Puzzle.of(series) else return

  var attempt = puzzle.start()
  for (slot, syllable) in wandering { _ = attempt.cast(Change { slot, syllable }) }
  if puzzle.is_solved_by(attempt) { return }

  for _ in 0..=puzzle.par() {
    match advise(puzzle, attempt) else break {
      :make(change) => expect attempt.cast(change)
      :take_back(spells) => attempt.rewind(attempt.spells() - spells)
    }
  }

  expect puzzle.is_solved_by(attempt) and attempt.spells() <= puzzle.par()
}
