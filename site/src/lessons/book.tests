import ../rules/charm { spelling }
import ../rules/search { shortest_route }

test "no lesson can be solved in fewer spells than its par" {
  puzzle = each(lessons).puzzle()
  expect shortest_route(puzzle.start(), puzzle.target(), puzzle.par() - 1) is none
}

test "each lesson is written just as it's played" {
  lesson = each(lessons)
  steps = lesson.puzzle().recipe.steps
  expect steps.map(step => spelling(step.charm)).join(" ") == lesson.charms
  expect lesson.map.lines().all(row => row.size == lesson.map.lines().size)
}

test "the lessons have different titles, since progress is saved by title" {
  expect Set.of(lessons.map(lesson => lesson.title)).size == 24
}

test "the last chapter counts down to one duck" {
  puzzles = too_many.chapter.lessons.map(lesson => lesson.puzzle())
  expect puzzles.map(puzzle => puzzle.start().now().flock.count()) == [17, 51, 35, 72, 78, 115]
  expect puzzles.map(puzzle => puzzle.target().count()) == [5, 5, 4, 3, 2, 1]
}
