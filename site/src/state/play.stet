// The game that's being played.
import ../lessons/book

pub var puzzle = book.lessons[0].puzzle()
pub var series = book.lessons[0].puzzle().start()
