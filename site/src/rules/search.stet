// Looks for the fewest spells that reach a flock, by trying every series in turn. Each extra spell
// makes that up to 40 times slower, so callers say how far to look.
import ./charm { Change, Charm, changed }
import ./series { Series }
import ./squares { Squares }

// The changes that take `from` to the target soonest, or none if that needs over `most_spells`.
pub fn shortest_route(from: Series, target: Squares, most_spells: Int) -> List<Change>? {
  for spells in 0..=most_spells {
    if route(from, from.now().charm, from.now().flock, target, spells) is some(found) {
      return found
    }
  }

  none
}

// Looks for a route of exactly this many spells. `series` gives the pond and the vocabulary.
fn route(
  series: Series,
  charm: Charm,
  flock: Squares,
  target: Squares,
  spells: Int,
) -> List<Change>? {
  if spells == 0 {
    return if flock == target { some([]) } else { none }
  }

  for slot in 0..charm.size {
    for syllable in series.vocabulary {
      change = Change { slot, syllable }
      next = changed(charm, change) else continue
      if route(series, next, series.pond.cast(flock, next), target, spells - 1) is some(rest) {
        return [change] + rest
      }
    }
  }

  none
}
