// All of the lessons, in the order that they're played.
import ./first_words
import ./lesson { Chapter, Lesson }
import ./on_the_rocks
import ./tongue_twisters
import ./too_many

pub const chapters: List<Chapter> = [
  first_words.chapter,
  tongue_twisters.chapter,
  on_the_rocks.chapter,
  too_many.chapter,
]

pub const lessons: List<Lesson> = chapters.flat_map(chapter => chapter.lessons)

pub fn chapter_of(lesson: Lesson) -> read Chapter {
  chapters.first_where(chapter => chapter.lessons.has(lesson)) else panic("it's from the book")
}
