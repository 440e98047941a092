import ../rules/score { Stars }
import ./flood { Number }

fn drizzle(number: Number) -> Flood { Flood { grade: :drizzle, number } }

// Every flood of the other grades has a star, and these Drizzles have as many as `stars` says.
fn with_stars(stars: fn(Int) -> Int) -> Progress {
  var progress = Progress()
  for flood in Grade.all.flat_map(grade => grade.floods()) {
    earned = if flood.grade == :drizzle { stars(flood.number) } else { 1 }
    if Stars.of(earned) is some(best) { progress.record(flood.record_name(), best) }
  }

  progress
}

test "the next flood is the first one on that has no star, going round" {
  progress = with_stars(number => Int(number is not 1 | 5 | 100))
  next = [1, 4, 5, 99, 100].map(number => next_unsolved(drizzle(number), progress)?.number else 0)
  expect next == [5, 5, 100, 100, 1]
}

test "a flood doesn't lead on to itself, even if its star couldn't be saved" {
  progress = with_stars(number => Int(number != 40))
  expect next_unsolved(drizzle(40), progress) is none
  expect next_unsolved(drizzle(41), progress) == drizzle(40)
}

test "a grade counts its own floods and stars, and no others" {
  progress = with_stars(number => if number <= 3 { number } else if number == 100 { 2 } else { 0 })
  expect Grade.all.map(grade => solved_in(grade, progress)) == [4, 100, 100]
  expect Grade.all.map(grade => stars_in(grade, progress)) == [8, 100, 100]
}

test "Play on leads to the lowest flood with no star, else with fewer than three, else the first" {
  (stars, expected) = each(([2, 3, 0, 0], 3), ([3, 2, 1, 3], 2), ([3, 3, 3, 3], 1))
  progress = with_stars(number => stars.get(number - 1) else 3)
  expect play_on(:drizzle, Map(), progress) == drizzle(expected)
}

test "Play on leads to the grade's own latest game, even if that flood has all of its stars" {
  var begun = Map<Place, Int>()
  for (number, turn) in [(3, 5), (7, 8), (9, -2)] { begun[:flood(drizzle(number))] = turn }
  begun[:lesson(9)] = 9
  begun[:flood(Flood { grade: :deluge, number: 3 })] = 10
  expect play_on(:drizzle, begun, with_stars(number => 3 * Int(number == 7))) == drizzle(7)
}
