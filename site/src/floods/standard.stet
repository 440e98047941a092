// What a puzzle has to be like to count as a flood.
import ../rules/charm { Change, changed }
import ../rules/pond { Side }
import ../rules/puzzle { Puzzle }
import ../rules/search { can_reach, every_game_is_tried, shortest_route }
import ../rules/series { Series, Step }
import ../rules/squares { Squares }
import ./flood { Grade }

pub const most_wanted = 5

// The rules for one flood, with the numbers as the README gives them.
spec fn is_flood(puzzle: Puzzle, grade: Grade) -> Bool {
  (side, ducks, par) = match grade {
    :drizzle => (7, 15, 2)
    :downpour => (9, 30, 3)
    :deluge => (11, 50, 4)
  }

  (pond, steps) = (puzzle.recipe.pond, puzzle.recipe.steps)
  pond.side == side
    and steps[0].flock.count() >= ducks
    and 1 <= puzzle.target().count() <= 5
    and puzzle.par() == par
    and puzzle.par_is_fewest()
    and is_mirrored(pond.water, side)
    and is_mirrored(steps[0].flock, side)
    and (every i in 1..steps.size { steps[i].flock.count() < steps[i - 1].flock.count() })
    and (grade == :drizzle or greed_misses_par(puzzle))
}

spec fn is_mirrored(squares: Squares, side: Int) -> Bool {
  every x: Int, y: Int {
    if squares.has(x, y) { squares.has(side - 1 - x, y) }
  }
}

spec fn greed_misses_par(puzzle: Puzzle) -> Bool {
  every attempt: Series {
    if puzzle.is_attempted_by(attempt) and is_greedy(attempt) and attempt.spells() <= puzzle.par() {
      attempt.now().flock != puzzle.target()
    }
  }
}

// Each spell left some ducks, and no other change would have left fewer, short of none.
spec fn is_greedy(game: Series) -> Bool {
  every i in 1..game.steps.size { leaves_fewest(game, game.steps[i - 1], game.steps[i]) }
}

spec fn leaves_fewest(series: Series, from: Step, to: Step) -> Bool {
  not to.flock.is_empty() and every other: Step {
    if can_follow(series, from, other) and not other.flock.is_empty() {
      to.flock.count() <= other.flock.count()
    }
  }
}

// One legal change, and its cast, leads from the one step to the other.
spec fn can_follow(series: Series, from: Step, to: Step) -> Bool {
  to.flock == series.pond.cast(from.flock, to.charm) and any slot in 0..from.charm.size {
    any syllable in series.vocabulary { changed(from.charm, Change { slot, syllable }) == to.charm }
  }
}

// puzzles.tests runs this on all 300 floods. That takes too many steps for a constant, and would
// make "Ponds" pause if the page did it.
pub fn meets_standard(puzzle: Puzzle, grade: Grade) -> Bool {
  claim if result { is_flood(puzzle, grade) }

  start = puzzle.start()
  prove every attempt: Series {
    if puzzle.is_attempted_by(attempt) and attempt.now().flock == puzzle.target() {
      can_reach(start, start.now().charm, start.now().flock, puzzle.target(), attempt.spells())
    }
  } by {
    every_game_is_tried(start, attempt, 0)
  }

  prove every attempt: Series {
    if puzzle.is_attempted_by(attempt) and is_greedy(attempt) and attempt.spells() <= grade.par {
      greed_can_reach(start, start.now(), attempt.now().flock, grade.par)
    }
  } by {
    every_greedy_game_is_tried(start, attempt, 0, grade.par)
  }

  start.pond.side == grade.side
    and puzzle.par() == grade.par
    and start.now().flock.count() >= grade.fewest_ducks
    and 1 <= puzzle.target().count() <= most_wanted
    and sides_match(start.pond.water, grade.side)
    and sides_match(start.now().flock, grade.side)
    and keeps_falling(puzzle.recipe)
    and not (grade.takes_thought and greed_reaches(start, start.now(), puzzle.target(), grade.par))
    and shortest_route(start, puzzle.target(), grade.par - 1) is none
}

fn sides_match(squares: Squares, side: Side) -> Bool {
  claim result == is_mirrored(squares, side)

  squares.list().all(square => squares.has(side - 1 - square.x, square.y))
}

fn keeps_falling(series: Series) -> Bool {
  claim result == every i in 1..series.steps.size {
    series.steps[i].flock.count() < series.steps[i - 1].flock.count()
  }

  for spell in 1..series.steps.size {
    if series.steps[spell].flock.count() >= series.steps[spell - 1].flock.count() { return false }
  }

  true
}

// Whether always leaving the fewest ducks, short of none, can reach the target within this many
// spells. Every tie is tried. `series` gives the pond and the vocabulary.
fn greed_reaches(series: Series, from: Step, target: Squares, spells: Int) -> Bool {
  claim result == greed_can_reach(series, from, target, spells)

  if from.flock == target { return true }
  if spells <= 0 { return false }

  choices = steps_that_leave_ducks(series, from)
  fewest = choices.map(step => step.flock.count()).min() else return false
  prove every step in choices {
    leaves_fewest(series, from, step) == (step.flock.count() == fewest)
  }

  for tried, step in choices {
    invariant every earlier in choices[..tried] {
      not (leaves_fewest(series, from, earlier)
        and greed_can_reach(series, earlier, target, spells - 1))
    }

    if step.flock.count() == fewest and greed_reaches(series, step, target, spells - 1) {
      return true
    }
  }

  false
}

fn steps_that_leave_ducks(series: Series, from: Step) -> List<Step> {
  claim every step: Step {
    result.has(step) == (can_follow(series, from, step) and not step.flock.is_empty())
  }

  var steps = List<Step>()
  for slot in 0..from.charm.size {
    for syllable in series.vocabulary {
      charm = changed(from.charm, Change { slot, syllable }) else continue
      flock = series.pond.cast(from.flock, charm)
      if not flock.is_empty() { steps.push(Step { charm, flock }) }
    }
  }

  steps
}

spec fn greed_can_reach(series: Series, from: Step, target: Squares, spells: Int) -> Bool {
  decreases spells

  if from.flock == target { return true }
  spells > 0 and any to: Step {
    can_follow(series, from, to)
      and leaves_fewest(series, from, to)
      and greed_can_reach(series, to, target, spells - 1)
  }
}

// The search leaves out no greedy game that a player could play.
proof fn every_greedy_game_is_tried(series: Series, game: Series, at: Int, spells: Int) {
  require game.pond == series.pond and game.vocabulary == series.vocabulary and is_greedy(game)
  require 0 <= at <= game.spells() <= at + spells
  decreases game.spells() - at
  claim greed_can_reach(series, game.steps[at], game.now().flock, spells)

  if at < game.spells() {
    every_greedy_game_is_tried(series, game, at + 1, spells - 1)
    prove changed(game.steps[at].charm, game.changes()[at]) == game.steps[at + 1].charm
    prove can_follow(series, game.steps[at], game.steps[at + 1])
    prove leaves_fewest(game, game.steps[at], game.steps[at + 1])
    prove leaves_fewest(series, game.steps[at], game.steps[at + 1])
  }
}
