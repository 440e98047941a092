// The stars that have been earned, which are kept in the browser.
import storage
import ../game { Game }
import ../lessons/book { lessons }
import ../rules/score { Progress }

live saved = storage.slot("too-many-ducks.progress", Progress())

pub live earned = @saved.value
pub live lesson_stars = lessons.sum(lesson => stars(lesson.title))

pub fn stars(name: Str) -> Int { @saved.value.stars(name) }

pub fn record(game: Game) { @saved.change(it => game.record_in(edit it)) }

// The number of the first lesson that's still to be solved, or else of the last one.
pub fn next_lesson() -> Int {
  (lessons.find_where(lesson => stars(lesson.title) == 0) else (lessons.size - 1)) + 1
}
