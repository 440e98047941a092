// What's kept of an unfinished game, so that its pond can open as it was left.
import json { Json }
import ./game { Game }
import ./outing { Outing }
import ./rules/charm { Change }

const most_kept = 50

// It has no pond and no ducks. Its spells are cast again from the puzzle's own start, so even a
// forged one can't bring in another pond's game.
pub data Kept {
  changes: List<Change>,
  had_hint: Bool,
  // A game that was played later has a higher turn. It isn't a time, since clocks get set back.
  turn: Int,
}

pub Kept is Json { is_saved = true }

// This is none once the game is solved, so that its pond opens afresh, and if it has nothing in it.
pub fn Kept.of(game: Game, turn: Int) -> Kept? {
  claim (result is none) == (game.is_solved() or (game.series.spells() == 0 and not game.had_hint))

  kept = Kept { changes: game.series.changes(), had_hint: game.had_hint, turn }
  if game.is_solved() or kept.is_empty() { none } else { kept }
}

// These aren't saved, but a browser may hold some from an earlier version of the page.
pub fn Kept.is_empty(self) -> Bool { @changes.is_empty() and not @had_hint }

// The pond opens at its start, unless what's kept is a legal, unfinished game of its own.
pub fn opening_game(outing: Outing, kept: read Kept?) -> Game {
  claim result.outing == outing and not result.is_solved()
  claim result.is_unfinished() or result == Game(outing)
  claim if kept is none { result.series.spells() == 0 and not result.had_hint }

  // Leaving an unfinished game costs no spell, and doesn't wipe out its hint.
  claim every left: Game, turn: Int {
    if left.outing == outing and left.is_unfinished() and kept == Kept.of(left, turn) {
      result == left
    }
  }

  left = kept else return Game(outing)
  Game.resumed(outing, left.changes, left.had_hint) else Game(outing)
}

// The pond would open with a spell cast or a hint counted.
pub fn Kept.is_begun(self, outing: Outing) -> Bool {
  claim if result { @changes.size > 0 or @had_hint }

  // No game that was left with a spell or a hint goes unmarked.
  claim every left: Game {
    if left.outing == outing and left.is_unfinished() and Kept.of(left, @turn) == self {
      result == (left.series.spells() > 0 or left.had_hint)
    }
  }

  game = opening_game(outing, self)
  game.series.spells() > 0 or game.had_hint
}

// Only a forged turn could be too high to add to, and that mustn't stop play.
pub fn next_turn(games: [Kept]) -> Int {
  claim every kept in games { kept.turn < result or result == Int.max_value() }

  (games.map(kept => kept.turn).max() else 0).saturating_add(1)
}

// Unlike `is_begun`, this doesn't ask whether a game is legal, so an illegal one takes up room too.
pub fn Kept.is_crowded_out(self, games: [Kept]) -> Bool {
  // A game with no spell and no hint never pushes another out, and 50 later ones with either do.
  spec with_spell_or_hint = games.filter(other => other.changes.size > 0 or other.had_hint)
  claim result == (with_spell_or_hint.count(other => other.turn > @turn) >= 50)

  games.count(other => other.turn > @turn and not other.is_empty()) >= most_kept
}
