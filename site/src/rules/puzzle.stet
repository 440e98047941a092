// A flock to reach, and where to start from.
import ./series { Series }
import ./squares { Squares, equal_when_squares_are }

// A puzzle doesn't store its target. It stores a legal series of charms, and the target is whatever
// that series leaves. So there's no way to write down a puzzle that can't be solved.
pub type Puzzle { pub readonly recipe: Series }
  claim @recipe.spells() >= 1
  // The first spell has to be worth casting, and "no ducks at all" is too easy to be a picture.
  claim @target() != @recipe.steps[0].flock and not @target().is_empty()

// This is none if the series ends with no ducks, or with the ducks that it began with.
pub fn Puzzle.of(recipe: Series) -> Puzzle? {
  claim (result is none)
    == (recipe.now().flock == recipe.steps[0].flock or recipe.now().flock.is_empty())
  claim if result is some(puzzle) { puzzle.recipe == recipe }

  flock = recipe.now().flock
  if flock == recipe.steps[0].flock or flock.is_empty() { return none }
  Puzzle { recipe }
}

pub fn Puzzle.target(self) -> read Squares {
  claim result == @recipe.steps[@recipe.steps.size - 1].flock

  @recipe.now().flock
}

// The number of spells to aim for.
pub fn Puzzle.par(self) -> Int { @recipe.spells() }

// What the player begins with.
pub fn Puzzle.start(self) -> Series {
  claim result.steps == [@recipe.steps[0]]
  claim result.pond == @recipe.pond and result.vocabulary == @recipe.vocabulary

  @recipe.after(0)
}

// An attempt begins as the recipe does. Any other series might simply begin with the target.
pub spec fn Puzzle.is_attempted_by(self, attempt: Series) -> Bool {
  attempt.pond == @recipe.pond
    and attempt.vocabulary == @recipe.vocabulary
    and attempt.steps[0] == @recipe.steps[0]
}

// No game that a player could play solves the puzzle in fewer spells than its par.
pub spec fn Puzzle.par_is_fewest(self) -> Bool {
  every attempt: Series {
    if @is_attempted_by(attempt) and attempt.now().flock == @target() { attempt.spells() >= @par() }
  }
}

pub fn Puzzle.is_solved_by(self, attempt: Series) -> Bool {
  proved require @is_attempted_by(attempt)
  claim result == every x: Int, y: Int { attempt.now().flock.has(x, y) == @target().has(x, y) }

  proof equal_when_squares_are(attempt.now().flock, @target())
  attempt.now().flock == @target()
}
