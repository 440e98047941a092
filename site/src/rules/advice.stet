// Hints, which lead the player to the target within par.
import ./charm { Change }
import ./puzzle { Puzzle }
import ./search { shortest_route }
import ./series { Series }

// Looking further ahead than this would freeze the page for a noticeable time.
const lookahead = 3

pub type Advice = make(Change) | take_back(spells: Int)

// This is none if the puzzle is already solved.
pub fn advise(puzzle: Puzzle, attempt: Series) -> Advice? {
  proved require puzzle.is_attempted_by(attempt)

  if puzzle.is_solved_by(attempt) { return none }

  for kept in reverse 0..=attempt.spells() {
    change = way_on(puzzle, attempt.after(kept)) else continue
    return if kept == attempt.spells() {
      :make(change)
    } else {
      :take_back(attempt.spells() - kept)
    }
  }

  panic("the recipe leads on from the start")
}

// The next change on a way to finish within par, if one can be seen from here.
fn way_on(puzzle: Puzzle, attempt: Series) -> Change? {
  spells_left = puzzle.par() - attempt.spells()
  if spells_left <= 0 { return none }

  // The recipe may have come to the same charm and flock by other spells.
  if puzzle.recipe.steps[attempt.spells()] == attempt.now() {
    return puzzle.recipe.changes()[attempt.spells()]
  }

  (try shortest_route(attempt, puzzle.target(), min(spells_left, lookahead))).first()
}
