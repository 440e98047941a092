// Hints, which lead the player to the target within par.
import ./charm { Change, changed }
import ./puzzle { Puzzle }
import ./search { can_reach, every_game_is_tried, shortest_route }
import ./series { Series }

// Looking further ahead than this would freeze the page for a noticeable time.
const lookahead = 3

pub type Advice = make(Change) | take_back(spells: Int)

// This is none if the puzzle is already solved.
pub fn advise(puzzle: Puzzle, attempt: Series) -> Advice? {
  proved require puzzle.is_attempted_by(attempt)
  claim (result is none) == (attempt.now().flock == puzzle.target())
  claim if result is some(:make(change)) { is_on_course(puzzle, attempt, change) }
  claim if result is some(:take_back(spells)) { 1 <= spells <= attempt.spells() }

  if puzzle.is_solved_by(attempt) { return none }

  for kept in reverse 0..=attempt.spells() {
    change = way_on(puzzle, attempt.after(kept)) else continue
    return if kept == attempt.spells() {
      :make(change)
    } else {
      :take_back(attempt.spells() - kept)
    }
  }

  panic("the recipe leads on from the start")
}

// The next change on a way to finish within par, if one can be seen from here.
fn way_on(puzzle: Puzzle, attempt: Series) -> Change? {
  proved require puzzle.is_attempted_by(attempt)
  claim if result is some(change) { is_on_course(puzzle, attempt, change) }
  claim if attempt.spells() == 0 { result is not none }

  spells_left = puzzle.par() - attempt.spells()
  if spells_left <= 0 { return none }

  // The recipe may have come to the same charm and flock by other spells.
  if puzzle.recipe.steps[attempt.spells()] == attempt.now() {
    proof every_game_is_tried(attempt, puzzle.recipe, attempt.spells() + 1)
    return puzzle.recipe.changes()[attempt.spells()]
  }

  (try shortest_route(attempt, puzzle.target(), min(spells_left, lookahead))).first()
}

// The change is legal, and after it the target can still be reached within par.
spec fn is_on_course(puzzle: Puzzle, attempt: Series, change: Change) -> Bool {
  charm = changed(attempt.now().charm, change) else return false
  flock = attempt.pond.cast(attempt.now().flock, charm)
  attempt.vocabulary.has(change.syllable) and any more in 0..puzzle.par() - attempt.spells() {
    can_reach(attempt, charm, flock, puzzle.target(), more)
  }
}
