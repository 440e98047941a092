// What a puzzle has to be like to count as a flood.
import ../rules/charm { Change, Charm, changed }
import ../rules/puzzle { Puzzle }
import ../rules/search { shortest_route }
import ../rules/series { Series, Step }
import ../rules/squares { Squares }
import ./flood { Grade }

pub const most_wanted = 5

pub fn meets_standard(puzzle: Puzzle, grade: Grade) -> Bool {
  start = puzzle.start()
  start.pond.side == grade.side
    and puzzle.par() == grade.par
    and start.now().flock.count() >= grade.fewest_ducks
    and 1 <= puzzle.target().count() <= most_wanted
    and sides_match(start.pond.water, grade.side)
    and sides_match(start.now().flock, grade.side)
    and keeps_falling(puzzle.recipe)
    and not (grade.takes_thought and greed_reaches(start, start.now(), puzzle.target(), grade.par))
    and shortest_route(start, puzzle.target(), grade.par - 1) is none
}

fn sides_match(squares: Squares, side: Int) -> Bool {
  squares.list().all(square => squares.has(side - 1 - square.x, square.y))
}

fn keeps_falling(series: Series) -> Bool {
  for spell in 0..series.spells() {
    if series.steps[spell + 1].flock.count() >= series.steps[spell].flock.count() { return false }
  }

  true
}

// Whether always leaving the fewest ducks, short of none, can reach the target within this many
// spells. Every tie is tried. `series` gives the pond and the vocabulary.
fn greed_reaches(series: Series, from: Step, target: Squares, spells: Int) -> Bool {
  if from.flock == target { return true }
  if spells <= 0 { return false }

  choices = steps_that_leave_ducks(series, from)
  fewest = choices.map(step => step.flock.count()).min() else return false
  for step in choices {
    if step.flock.count() == fewest and greed_reaches(series, step, target, spells - 1) {
      return true
    }
  }

  false
}

fn steps_that_leave_ducks(series: Series, from: Step) -> List<Step> {
  var steps = List<Step>()
  for slot in 0..from.charm.size {
    for syllable in series.vocabulary {
      charm = changed(from.charm, Change { slot, syllable }) else continue
      flock = series.pond.cast(from.flock, charm)
      if not flock.is_empty() { steps.push(Step { charm, flock }) }
    }
  }

  steps
}
