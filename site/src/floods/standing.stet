// How far a player has got with a grade, and which of its floods comes next.
import ../outing { Place }
import ../rules/score { Progress, most_stars }
import ./flood { Flood, Grade, floods_in_a_grade }

pub fn stars_of(flood: Flood, progress: Progress) -> Int { progress.stars(flood.record_name()) }

pub fn solved_in(grade: Grade, progress: Progress) -> Int {
  grade.floods().count(flood => stars_of(flood, progress) > 0)
}

pub fn stars_in(grade: Grade, progress: Progress) -> Int {
  grade.floods().sum(flood => stars_of(flood, progress))
}

// The grade's next flood that has no star, going round from the last to the first.
pub fn next_unsolved(after: Flood, progress: Progress) -> Flood? {
  claim if result is some(next) {
    next.grade == after.grade and next != after and stars_of(next, progress) == 0
  }

  // No flood without a star is passed over.
  claim every other: Flood {
    if other.grade == after.grade and other != after and stars_of(other, progress) == 0 {
      result is some(next) and distance(after, next) <= distance(after, other)
    }
  }

  for ahead in 1..floods_in_a_grade {
    flood = Flood { ..after, number: (after.number - 1 + ahead) % floods_in_a_grade + 1 }
    if stars_of(flood, progress) == 0 { return flood }
  }

  none
}

spec fn distance(from: Flood, to: Flood) -> Int {
  if to.number > from.number { to.number - from.number } else { to.number + 100 - from.number }
}

// Where the grade's "Play on" leads. `begun` has the turn of each begun pond's latest move.
pub fn play_on(grade: Grade, begun: Map<Place, Int>, progress: Progress) -> Flood {
  claim result.grade == grade
  claim every other: Flood {
    if other.grade == grade and begun.get(:flood(other)) is some(turn) {
      begun.get(:flood(result)) is some(latest) and turn <= latest
    }
  }

  claim every other: Flood {
    if other.grade == grade and not begun.has(:flood(result)) {
      (rank(result, progress), result.number) <= (rank(other, progress), other.number)
    }
  }

  floods = grade.floods()
  left = floods.filter(flood => begun.has(:flood(flood)))
  if left.max_by(flood => begun[:flood(flood)]) is some(latest) { return latest }
  if floods.first_where(flood => stars_of(flood, progress) == 0) is some(unsolved) {
    return unsolved
  }

  floods.first_where(flood => stars_of(flood, progress) < most_stars) else floods[0]
}

// A flood with no star comes first, and then one with fewer than three.
spec fn rank(flood: Flood, progress: Progress) -> Int {
  stars = stars_of(flood, progress)
  if stars == 0 { 0 } else if stars < 3 { 1 } else { 2 }
}
