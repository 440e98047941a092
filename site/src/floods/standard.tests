import ../lessons/book { lessons }
import ../rules/drawings { flock }
import ../rules/pond { Pond }

fn lesson(title: Str) -> Puzzle {
  lessons.first_where(it => it.title == title)?.puzzle() else panic("there's such a lesson")
}

test "sides match only across the middle of the pond" {
  expect sides_match(flock("D...D ..D.."), 5)
  expect not sides_match(flock("D..D."), 5) and not sides_match(flock("D.... ....D"), 5)
}

test "a flock keeps falling only if every spell leaves fewer ducks" {
  expect keeps_falling(lesson("Footsteps on the Path").recipe)
  expect not keeps_falling(lesson("Darkest Before Dawn").recipe)

  var level = Series(Pond(5), [:eek], [:wad, :wad, :wad], flock("..D.."))
  expect level.cast(Change { slot: 0, syllable: :eek }) and not keeps_falling(level)
}

test "greed tries every tie, and never leaves no ducks" {
  // The changes that tie leave one duck, on any of three squares.
  start = Series(Pond(5), [:wad, :quack, :eek], [:quack, :wad, :wad], flock("..D.."))
  expect greed_reaches(start, start.now(), flock(each(".D...", "..D..", "...D.")), 1)
  expect not greed_reaches(start, start.now(), flock(".DDD."), 1)

  // No change moves the duck the same way twice running, so it rests for a spell on the way.
  expect not greed_reaches(start, start.now(), flock("....D"), 2)
  expect greed_reaches(start, start.now(), flock("....D"), 3)

  // Here a change that makes a pair would leave none.
  pair = Series(Pond(5), [:wad, :quack, :eek], [:quack, :wad], flock("..D.."))
  expect greed_reaches(pair, pair.now(), flock(".D.D."), 1)
}

test "a puzzle of the wrong size or par isn't a flood" {
  expect not meets_standard(lesson(each("It Got Worse", "Footsteps on the Path")), each(Grade.all))
}
