// Everything that the page needs to know about a pond that can be visited.
import ./lessons/book { chapter_of, lessons }
import ./rules/puzzle { Puzzle }

// Lessons are numbered from 1.
pub type Place = lesson(Int)

pub data Outing { place: Place, heading: Text, title: Text, note: Text, puzzle: Puzzle }

// This is none if there's no such place, as when an address has been mistyped.
pub fn Outing.to(place: Place) -> Outing? {
  match place {
    :lesson(number) => {
      if not (1 <= number <= lessons.size) { return none }
      lesson = lessons[number - 1]
      heading = "Lesson {number} · {chapter_of(lesson).title}"
      Outing { place, heading, title: lesson.title, note: lesson.note, puzzle: lesson.puzzle() }
    }
  }
}

pub fn Place.address(self) -> Href {
  match self {
    :lesson(number) => "?lesson={number}"
  }
}

// Where to go once this pond is solved.
pub fn Place.next(self) -> Place? {
  match self {
    :lesson(number) => if number < lessons.size { :lesson(number + 1) } else { none }
  }
}
