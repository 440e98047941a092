// What's kept of an unfinished game, so that its pond can open as it was left.
import json { Json }
import ./game { Game }
import ./outing { Outing }
import ./rules/charm { Change }

// It has no pond and no ducks. Its spells are cast again from the puzzle's own start, so even a
// forged one can't bring in another pond's game.
pub data Kept { changes: List<Change>, had_hint: Bool }
pub Kept is Json { is_saved = true }

// This is none once the game is solved, so that its pond opens afresh.
pub fn Kept.of(game: Game) -> Kept? {
  if game.is_solved() { return none }
  Kept { changes: game.series.changes(), had_hint: game.had_hint }
}

// The pond opens at its start, unless what's kept is a legal, unfinished game of its own.
pub fn opening_game(outing: Outing, kept: Kept?) -> Game {
  left = kept else return Game(outing)
  Game.resumed(outing, left.changes, left.had_hint) else Game(outing)
}
