// A game on one pond: its puzzle, the spells cast there so far, and whether a hint was used.
import ./outing { Outing, Place }
import ./rules/advice { Advice, advise }
import ./rules/arranging { with_whisper }
import ./rules/charm { Change, changed }
import ./rules/score { Progress, Stars, stars_for }
import ./rules/series { Series, changes_are_legal, same_changes_give_same_steps }

// Only this file can write the fields, so the page can't get around the claim.
pub type Game {
  pub readonly outing: Outing,
  pub readonly series: Series,
  pub readonly had_hint: Bool,
}
  // The spells are cast on the poster's own pond, from its ducks and with its syllables.
  claim if @outing.puzzle is some(puzzle) { puzzle.is_attempted_by(@series) }

pub fn Game.new(outing: Outing) -> Game {
  claim result.outing == outing and result.series.spells() == 0 and not result.had_hint

  Game { outing, series: outing.start(), had_hint: false }
}

// The game that these changes make. This is none unless they're legal, and leave it unfinished.
pub fn Game.resumed(outing: Outing, changes: [Change], had_hint: Bool) -> Game? {
  claim never panics
  claim if result is some(game) {
    game.outing == outing and game.had_hint == had_hint and game.is_unfinished()
  }

  // Any unfinished game comes back whole from its changes.
  claim every left: Game {
    if left.outing == outing and left.is_unfinished() and left.series.changes() == changes {
      result?.series == left.series
    }
  }

  puzzle = try outing.puzzle
  var series = puzzle.start()
  is_legal = series.cast_all(changes)
  prove every left: Series {
    if puzzle.is_attempted_by(left) and left.changes() == changes { is_legal and series == left }
  } by {
    changes_are_legal(left, left.vocabulary, 0)
    same_changes_give_same_steps(series, left, left.spells())
  }

  if not is_legal { return none }

  // Play stops at a win, so a game can't have gone on from one.
  if series.steps.any(step => step.flock == puzzle.target()) { return none }
  Game { outing, series, had_hint }
}

// Only the workshop's pond can be set out by hand.
pub fn Game.set_out(edit self, series: Series) {
  require @outing.puzzle is none
  claim identical(self, Game { ..old self, series })

  @series = series
}

pub fn Game.is_solved(self) -> Bool {
  claim result == (@outing.puzzle is some(puzzle) and @series.now().flock == puzzle.target())

  @outing.puzzle?.is_solved_by(@series) else false
}

// The pond has a puzzle, and no spell so far has solved it.
pub spec fn Game.is_unfinished(self) -> Bool {
  @outing.puzzle is some(puzzle) and every step in @series.steps { step.flock != puzzle.target() }
}

// Returns false if that isn't a legal change.
pub fn Game.cast(edit self, change: Change) -> Bool {
  claim identical(self, Game { ..old self, series: @series })
  claim result
    == (@series.vocabulary.has(change.syllable)
      and changed(old @series.now().charm, change) is not none)
  claim if result {
    @series.steps[..@series.spells()] == old @series.steps
      and @series.now().charm[change.slot] == change.syllable
  } else {
    @series == old @series
  }

  @series.cast(change)
}

// Returns false unless that's a legal change to the workshop's charm, before any spell.
pub fn Game.whisper(edit self, change: Change) -> Bool {
  claim identical(self, Game { ..old self, series: @series })
  claim result == (@outing.place == :workshop and with_whisper(old @series, change) is not none)
  claim if result { with_whisper(old @series, change) == @series } else { @series == old @series }

  // No duck or rock ever moves, and no spell is counted or lost.
  claim @series.pond == old @series.pond and @series.spells() == old @series.spells()
  claim every x: Int, y: Int {
    @series.now().flock.has(x, y) == (old @series).now().flock.has(x, y)
  }

  if @outing.place != :workshop { return false }
  @series = with_whisper(@series, change) else return false
  true
}

// Takes back every spell after the first `spells`.
pub fn Game.rewind(edit self, spells: Int) {
  require 0 <= spells <= @series.spells()
  claim @outing == old @outing and @series.steps == (old @series.steps)[..spells + 1]

  // Undo can't be used to dodge a hint's cost, even when it goes back to the start.
  claim @had_hint == old @had_hint

  @series.rewind(spells)
}

// Someone who starts a solved puzzle over is playing it afresh.
pub fn Game.restart(edit self) {
  claim @outing == old @outing and @series.steps == [old @series.steps[0]]
  claim @had_hint == (old @had_hint and not old @is_solved())

  if @is_solved() { @had_hint = false }
  @rewind(0)
}

// This is none in the workshop, and once the puzzle is solved.
pub fn Game.take_hint(edit self) -> Advice? {
  claim identical(self, Game { ..old self, had_hint: old @had_hint or result is not none })

  // The hint is for this game as it stands, so all that's proved of `advise` holds for it.
  claim if @outing.puzzle is some(puzzle) {
    result == advise(puzzle, @series)
  } else {
    result is none
  }

  advice = try advise(try @outing.puzzle, @series)
  @had_hint = true
  advice
}

// This is none until the puzzle is solved.
pub fn Game.stars(self) -> Stars? {
  claim (result is not none) == @is_solved()
  claim if result is some(stars) and @outing.puzzle is some(puzzle) {
    stars == 1 + Int(@series.steps.size <= puzzle.recipe.steps.size) + Int(not @had_hint)
  }

  claim if @had_hint { result != 3 }

  if not @is_solved() { return none }
  stars_for(@series.spells(), (try @outing.puzzle).par(), @had_hint)
}

// A solved pond keeps the best that it has earned, and no other pond's stars change.
pub fn Game.record_in(self, edit progress: Progress) {
  claim every name: Text {
    had = (old progress).stars(name)
    progress.stars(name)
      == if @outing.place.record_name() == name { max(had, @stars() else 0) } else { had }
  }

  // Solving a flood changes no other pond's stars.
  claim every other: Place {
    if @outing.place is :flood(_) and other != @outing.place and other.record_name() is some(name) {
      progress.stars(name) == (old progress).stars(name)
    }
  }

  if @stars() is some(earned) and @outing.place.record_name() is some(name) {
    progress.record(name, earned)
  }
}
