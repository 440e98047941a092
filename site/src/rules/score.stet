// Stars, and the record of the most that each puzzle has earned.
import json { Json }

pub const most_stars = 3

pub type Stars = Int where 1 <= it <= most_stars

// A solved puzzle earns a star, another for making par, and another for needing no hint.
pub fn stars_for(spells: Int, par: Int, had_hint: Bool) -> Stars {
  claim (result == most_stars) == (spells <= par and not had_hint)
  claim (result == 1) == (spells > par and had_hint)

  1 + Int(spells <= par) + Int(not had_hint)
}

pub type Progress { best: Map<Text, Stars> = Map() }
pub Progress is Json

pub fn Progress.new() -> Progress { Progress {} }

// This is 0 for a puzzle that hasn't been solved.
pub fn Progress.stars(self, name: Str) -> Int { @best.get(name) else 0 }

pub fn Progress.record(edit self, name: Str, earned: Stars) {
  claim @stars(name) == max(old @stars(name), earned)

  // Playing again never costs a star, here or on any other puzzle.
  claim every other, had in old @best { @stars(other) >= had }
  claim every other: Text { other == name or @stars(other) == (old self).stars(other) }

  if earned > @stars(name) { @best[name] = earned }
}
