// The stars that have been earned, which are kept in the browser.
import storage
import ../lessons/book { lessons }
import ../rules/score { Progress, Stars }

live saved = storage.slot("too-many-ducks.progress", Progress())

pub live lesson_stars = lessons.sum(lesson => stars(lesson.title))

pub fn stars(name: Str) -> Int { @saved.value.stars(name) }

pub fn record(name: Text, earned: Stars) { @saved.change(it => it.record(name, earned)) }

// The number of the first lesson that's still to be solved, or else of the last one.
pub fn next_lesson() -> Int {
  (lessons.find_where(lesson => stars(lesson.title) == 0) else (lessons.size - 1)) + 1
}
