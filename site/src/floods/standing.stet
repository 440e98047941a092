// How far a player has got with a grade, and which of its floods comes next.
import ../rules/score { Progress }
import ./flood { Flood, Grade, floods_in_a_grade }

pub fn stars_of(flood: Flood, progress: Progress) -> Int { progress.stars(flood.record_name()) }

pub fn solved_in(grade: Grade, progress: Progress) -> Int {
  grade.floods().count(flood => stars_of(flood, progress) > 0)
}

pub fn stars_in(grade: Grade, progress: Progress) -> Int {
  grade.floods().sum(flood => stars_of(flood, progress))
}

// The grade's next flood that has no star, going round from the last to the first.
pub fn next_unsolved(after: Flood, progress: Progress) -> Flood? {
  for ahead in 1..floods_in_a_grade {
    flood = Flood { ..after, number: (after.number - 1 + ahead) % floods_in_a_grade + 1 }
    if stars_of(flood, progress) == 0 { return flood }
  }

  none
}
