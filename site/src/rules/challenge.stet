// Turns the spells that someone cast into a puzzle for a friend.
import ./charm { Syllable }
import ./puzzle { Puzzle }
import ./series { Series, changes_are_legal, same_changes_give_same_steps }
import ./squares { equal_when_squares_are }

// A longer series is more than anyone could retrace.
pub const longest_challenge = 8

// The friend is only offered the syllables that were said, since nine are a lot to search through.
pub fn challenge_from(series: Series) -> Puzzle? {
  claim never panics
  claim (result is not none) == (series.spells() <= 8 and Puzzle.of(series) is not none)

  // The friend gets the sender's pond, and is asked for the flock that the sender made.
  claim if result is some(puzzle) {
    puzzle.recipe.pond == series.pond and puzzle.recipe.steps == series.steps
  }

  claim if result is some(puzzle) {
    every syllable: Syllable {
      puzzle.recipe.vocabulary.has(syllable)
        == any step in series.steps { step.charm.has(syllable) }
    }
  }

  if series.spells() > longest_challenge { return none }

  said = Syllable.all.filter(syllable => series.steps.any(step => step.charm.has(syllable)))
  var recipe = Series(series.pond, said, series.steps[0].charm, series.steps[0].flock)
  proof changes_are_legal(series, said, 0)
  if not recipe.cast_all(series.changes()) { panic("the same spells are still legal") }
  proof equal_when_squares_are(recipe.steps[0].flock, series.steps[0].flock)
  proof same_changes_give_same_steps(recipe, series, series.spells())
  Puzzle.of(recipe)
}
