// A legal series of charms, and the flock that each of them left.
import ./charm { Change, Charm, Syllable, change_between, changed, differ_by_one_syllable }
import ./pond { Pond }
import ./squares { Squares }

// A charm, and the ducks on the pond after it.
pub data Step { charm: Charm, flock: Squares }

// Step 0 is how the apprentice left things: the ducks that are there, and the last thing that was
// said. Every later step is one spell. Only this file can write the steps.
pub type Series {
  pub readonly pond: Pond,
  pub readonly vocabulary: List<Syllable>,
  pub readonly steps: List<Step>,
}
  claim @steps.size >= 1
  claim every i in 1..@steps.size { differ_by_one_syllable(@steps[i - 1].charm, @steps[i].charm) }
  claim every i in 1..@steps.size {
    @steps[i].flock == @pond.cast(@steps[i - 1].flock, @steps[i].charm)
  }
  // A syllable only comes into the charm from the vocabulary.
  claim every i in 1..@steps.size {
    every slot, syllable in @steps[i].charm {
      @steps[i - 1].charm.get(slot) == syllable or @vocabulary.has(syllable)
    }
  }
  // No duck is ever left sitting on a rock, or outside the pond.
  claim every step in @steps {
    every x: Int, y: Int {
      if step.flock.has(x, y) { not @pond.is_rock(x, y) }
    }
  }

// Any of these ducks that are on rocks are left out.
pub fn Series.new(pond: Pond, vocabulary: [Syllable], charm: Charm, ducks: Squares) -> Series {
  claim result.spells() == 0 and result.now().charm == charm
  claim result.pond == pond and result.vocabulary == vocabulary
  claim every x: Int, y: Int {
    result.now().flock.has(x, y) == (ducks.has(x, y) and not pond.is_rock(x, y))
  }

  var flock = ducks
  flock.keep_only(pond.water)
  Series { pond, vocabulary, steps: [Step { charm, flock }] }
}

pub fn Series.spells(self) -> Int { @steps.size - 1 }

pub fn Series.now(self) -> read Step { @steps[@steps.size - 1] }

// Changes one syllable and casts the charm. Returns false if that isn't a legal change.
pub fn Series.cast(edit self, change: Change) -> Bool {
  spec before = old @now().charm
  claim result
    == (@vocabulary.has(change.syllable)
      and 0 <= change.slot < before.size
      and before[change.slot] != change.syllable)
  claim if result {
    @spells() == old @spells() + 1 and @now().charm[change.slot] == change.syllable
  }

  claim if result { @steps[..@spells()] == old @steps } else { identical(self, old self) }
  claim identical(self, Series { ..old self, steps: @steps })

  if not @vocabulary.has(change.syllable) { return false }
  charm = changed(@now().charm, change) else return false
  flock = @pond.cast(@now().flock, charm)
  @steps.push(Step { charm, flock })
  true
}

// Returns false, and keeps the spells before it, at the first change that isn't legal.
pub fn Series.cast_all(edit self, changes: [Change]) -> Bool {
  spec before = old @spells()
  claim identical(self, Series { ..old self, steps: @steps }) and (old @steps).is_prefix_of(@steps)
  claim result == are_legal(@vocabulary, old @now().charm, changes)
  claim if result {
    @spells() == before + changes.size and every i, change in changes {
      changed(@steps[before + i].charm, change) == @steps[before + i + 1].charm
    }
  }

  for done, change in changes {
    invariant are_legal(@vocabulary, old @now().charm, changes)
      == are_legal(@vocabulary, @now().charm, changes[done..])
    invariant @spells() == before + done and (old @steps).is_prefix_of(@steps)
    invariant every i in 0..done {
      changed(@steps[before + i].charm, changes[i]) == @steps[before + i + 1].charm
    }

    if not @cast(change) { return false }
  }

  true
}

// Each change, in its turn, puts a different syllable from the vocabulary in a slot of the charm.
pub spec fn are_legal(vocabulary: [Syllable], charm: Charm, changes: [Change]) -> Bool {
  change = changes.first() else return true
  next = changed(charm, change) else return false
  vocabulary.has(change.syllable) and are_legal(vocabulary, next, changes[1..])
}

// Takes back every spell after the first `spells`.
pub fn Series.rewind(edit self, spells: Int) {
  require 0 <= spells <= @spells()
  claim @steps == (old @steps)[..spells + 1]
  claim identical(self, Series { ..old self, steps: @steps })

  @steps.truncate(spells + 1)
}

// The series as it stood after this many spells.
pub fn Series.after(self, spells: Int) -> Series {
  var earlier = self
  earlier.rewind(spells)
  earlier
}

// The change that was made for each spell.
pub fn Series.changes(self) -> List<Change> {
  claim result.size == @spells()
  claim every i, change in result {
    changed(@steps[i].charm, change) == @steps[i + 1].charm and @vocabulary.has(change.syllable)
  }

  List.filled_by(@spells(), i => change_between(@steps[i].charm, @steps[i + 1].charm))
}

// A series is settled by its pond, its start and its changes, so those are all that a link needs.
pub proof fn same_changes_give_same_steps(a: Series, b: Series, spells: Int) {
  require a.pond == b.pond
    and a.steps[0] == b.steps[0]
    and 0 <= spells <= min(a.spells(), b.spells())
  require every i in 0..spells {
    changed(a.steps[i].charm, b.changes()[i]) == a.steps[i + 1].charm
  }

  claim every i in 0..=spells { a.steps[i] == b.steps[i] }

  if spells > 0 { same_changes_give_same_steps(a, b, spells - 1) }
}

// A series can be cast again with any vocabulary that has the syllables of its changes.
pub proof fn changes_are_legal(series: Series, vocabulary: [Syllable], at: Int) {
  require 0 <= at <= series.spells()
  require every change in series.changes() { vocabulary.has(change.syllable) }
  decreases series.spells() - at
  claim are_legal(vocabulary, series.steps[at].charm, series.changes()[at..])

  if at < series.spells() { changes_are_legal(series, vocabulary, at + 1) }
}
