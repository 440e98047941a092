// Syllables, the charms that are made of them, and how one charm may follow another.
import json { Json }
import ./squares { Nudge }

// Each syllable stands for an offset on the pond. They're listed as they lie around a duck.
pub table Syllable | dx: Nudge | dy: Nudge | heading: Str {
  fizz             | -1        | -1        | "up and left"
  noo              | 0         | -1        | "up"
  pip              | 1         | -1        | "up and right"
  wad              | -1        | 0         | "left"
  quack            | 0         | 0         | "in place"
  eek              | 1         | 0         | "right"
  glub             | -1        | 1         | "down and left"
  sop              | 0         | 1         | "down"
  dab              | 1         | 1         | "down and right"
}

pub Syllable is Json

// A screen reader says the heading, so it has to be the way that the copy really goes.
claim every syllable: Syllable { syllable.heading == in_words(syllable.dx, syllable.dy) }

spec fn in_words(dx: Int, dy: Int) -> [u8] {
  vertical = if dy < 0 { "up" } else { "down" }
  sideways = if dx < 0 { "left" } else { "right" }
  if dx == 0 and dy == 0 { return "in place" }
  if dx == 0 { vertical } else if dy == 0 { sideways } else { "{vertical} and {sideways}" }
}

pub const straight: List<Syllable> = [:noo, :wad, :quack, :eek, :sop]
pub const slanting: List<Syllable> = [:fizz, :pip, :quack, :glub, :dab]

pub const shortest_charm = 2
pub const longest_charm = 5

// A syllable may come more than once.
pub type Charm = List<Syllable> where shortest_charm <= it.size <= longest_charm

// Says `syllable` in place of the one at `slot`, which counts from 0.
pub data Change { slot: Int, syllable: Syllable }
pub Change is Json

pub spec fn differ_by_one_syllable(a: [Syllable], b: [Syllable]) -> Bool {
  a.size == b.size and any slot in 0..a.size {
    every i in 0..a.size { (a[i] != b[i]) == (i == slot) }
  }
}

// This is none if the charm has no such slot, or already has that syllable there.
pub fn changed(charm: Charm, change: Change) -> Charm? {
  claim (result is not none)
    == (0 <= change.slot < charm.size and charm[change.slot] != change.syllable)
  claim if result is some(next) {
    differ_by_one_syllable(charm, next) and next[change.slot] == change.syllable
  }

  if (try charm.get(change.slot)) == change.syllable { return none }
  var next: List<Syllable> = charm
  next[change.slot] = change.syllable
  next
}

// The first change on the way from one charm to a different one of the same length.
pub fn change_between(before: Charm, after: Charm) -> Change {
  claim if differ_by_one_syllable(before, after) { changed(before, result) == after }

  for slot, syllable in after {
    if before[slot] != syllable { return Change { slot, syllable } }
  }

  panic("the charms differ")
}

// The charm as it's written, such as "quack-eek-noo".
pub fn spelling(charm: [Syllable]) -> Text { charm.map(syllable => syllable.name).join("-") }
