// Turns the spells that someone cast into a puzzle for a friend.
import ./charm { Syllable }
import ./puzzle { Puzzle }
import ./series { Series }

// A longer series is more than anyone could retrace.
pub const longest_challenge = 8

// The friend is only offered the syllables that were said, since nine are a lot to search through.
pub fn challenge_from(series: Series) -> Puzzle? {
  if series.spells() > longest_challenge { return none }

  said = Syllable.all.filter(syllable => series.steps.any(step => step.charm.has(syllable)))
  var recipe = Series(series.pond, said, series.steps[0].charm, series.steps[0].flock)
  if not recipe.cast_all(series.changes()) { panic("the same spells are still legal") }
  Puzzle.of(recipe)
}
