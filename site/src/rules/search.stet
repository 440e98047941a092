// Looks for the fewest spells that reach a flock, by trying every series in turn. Each extra spell
// makes that up to 40 times slower, so callers say how far to look.
import ./charm { Change, Charm, changed }
import ./series { Series }
import ./squares { Squares }

// The changes that take `from` to the target soonest, or none if that needs over `most_spells`.
pub fn shortest_route(from: Series, target: Squares, most_spells: Int) -> List<Change>? {
  claim if result is some(changes) {
    changes.size <= most_spells
      and leads_to(from, from.now().charm, from.now().flock, changes, target)
  }

  claim every spells in 0..(result?.size else (most_spells + 1)) {
    not can_reach(from, from.now().charm, from.now().flock, target, spells)
  }

  for spells in 0..=most_spells {
    if route(from, from.now().charm, from.now().flock, target, spells) is some(found) {
      return found
    }
  }

  none
}

// Looks for a route of exactly this many spells. `series` gives the pond and the vocabulary.
fn route(
  series: Series,
  charm: Charm,
  flock: Squares,
  target: Squares,
  spells: Int,
) -> List<Change>? {
  proved require spells >= 0
  claim if result is some(changes) {
    changes.size == spells and leads_to(series, charm, flock, changes, target)
  } else {
    not can_reach(series, charm, flock, target, spells)
  }

  if spells == 0 {
    return if flock == target { some([]) } else { none }
  }

  for slot in 0..charm.size {
    for syllable in series.vocabulary {
      change = Change { slot, syllable }
      next = changed(charm, change) else continue
      if route(series, next, series.pond.cast(flock, next), target, spells - 1) is some(rest) {
        return [change] + rest
      }
    }
  }

  none
}

// Each of these changes is legal in its turn, and the last leaves the target.
pub spec fn leads_to(
  series: Series,
  charm: Charm,
  flock: Squares,
  changes: [Change],
  target: Squares,
) -> Bool {
  claim if result { can_reach(series, charm, flock, target, changes.size) }

  change = changes.first() else return flock == target
  next = changed(charm, change) else return false
  series.vocabulary.has(change.syllable)
    and leads_to(series, next, series.pond.cast(flock, next), changes[1..], target)
}

// Some series of exactly this many spells leaves the target.
pub spec fn can_reach(
  series: Series,
  charm: Charm,
  flock: Squares,
  target: Squares,
  spells: Int,
) -> Bool {
  decreases spells

  if spells <= 0 { return flock == target }
  any slot in 0..charm.size {
    any syllable in series.vocabulary {
      changed(charm, Change { slot, syllable }) is some(next)
        and can_reach(series, next, series.pond.cast(flock, next), target, spells - 1)
    }
  }
}

// The search leaves out no game that a player could play.
pub proof fn every_game_is_tried(from: Series, game: Series, at: Int) {
  require game.pond == from.pond and game.vocabulary == from.vocabulary and 0 <= at <= game.spells()
  decreases game.spells() - at
  claim can_reach(
    from,
    game.steps[at].charm,
    game.steps[at].flock,
    game.now().flock,
    game.spells() - at,
  )

  if at < game.spells() {
    every_game_is_tried(from, game, at + 1)
    prove every slot, syllable in game.steps[at + 1].charm {
      if game.steps[at].charm[slot] != syllable {
        changed(game.steps[at].charm, Change { slot, syllable }) == game.steps[at + 1].charm
      }
    }
  }
}
