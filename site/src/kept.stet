// What's kept of an unfinished game, so that its pond can open as it was left.
import json { Json }
import ./game { Game }
import ./outing { Outing }
import ./rules/charm { Change }

const most_kept = 50

// It has no pond and no ducks. Its spells are cast again from the puzzle's own start, so even a
// forged one can't bring in another pond's game.
pub data Kept {
  changes: List<Change>,
  had_hint: Bool,
  // A game that was played later has a higher turn. It isn't a time, since clocks get set back.
  turn: Int,
}
pub Kept is Json { is_saved = true }

// This is none once the game is solved, so that its pond opens afresh.
pub fn Kept.of(game: Game, turn: Int) -> Kept? {
  if game.is_solved() { return none }
  Kept { changes: game.series.changes(), had_hint: game.had_hint, turn }
}

// The pond opens at its start, unless what's kept is a legal, unfinished game of its own.
pub fn opening_game(outing: Outing, kept: Kept?) -> Game {
  left = kept else return Game(outing)
  Game.resumed(outing, left.changes, left.had_hint) else Game(outing)
}

// Only a forged turn could be too high to add to, and that mustn't stop play.
pub fn next_turn(games: [Kept]) -> Int {
  (games.map(kept => kept.turn).max() else 0).saturating_add(1)
}

pub fn Kept.is_crowded_out(self, games: [Kept]) -> Bool {
  games.count(other => other.turn > @turn) >= most_kept
}
