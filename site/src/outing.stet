// Everything that the page needs to know about a pond that can be visited.
import time
import ./floods/flood { Flood, floods_in_a_grade }
import ./floods/puzzles { flood_puzzle }
import ./floods/standing { next_unsolved }
import ./lessons/book { chapter_of, lessons }
import ./lessons/lesson { usual_cheer }
import ./rules/arranging { lone_duck }
import ./rules/challenge { challenge_from }
import ./rules/code { code_of }
import ./rules/link { read_link }
import ./rules/puzzle { Puzzle }
import ./rules/score { Progress }
import ./rules/series { Series }
import ./rules/wild { wild_puzzle }

// Lessons and wild ponds are numbered from 1.
pub type Place =
  | lesson(Int)
  | flood(Flood)
  | daily(time.Date)
  | wild(Int)
  | challenge(code: Text)
  | workshop

pub const wild_ponds = 999_999

// Only this file can make one, so a place always comes with its own puzzle.
pub type Outing {
  pub readonly place: Place,
  pub readonly heading: Text,
  pub readonly title: Text,
  pub readonly note: Text,
  pub readonly cheer: Text = usual_cheer,
  pub readonly puzzle: Puzzle?,
}
  // Only the workshop has no puzzle.
  claim (@puzzle is none) == (@place == :workshop)

pub fn Outing.start(self) -> Series { @puzzle?.start() else lone_duck(11, 3) }

// How a place's unfinished game is kept, as far as that's known without making its puzzle.
pub type Keeping = by_name(Text) | by_puzzle | not_kept

// Browsers hold games under these names already. old_saves.tests pins them.
pub fn Place.keeping(self) -> Keeping {
  match self {
    :lesson(number) => :by_name("lesson/{number}")
    :flood(flood) => :by_name("flood/{flood.name()}")
    :daily(date) => :by_name("day/{date}")
    :wild(number) => :by_name("wild/{number}")
    // A challenge has one game, however its link is written.
    :challenge(_) => :by_puzzle
    :workshop => :not_kept
  }
}

// The name that this pond's unfinished game is saved under. Only the workshop has none.
pub fn Outing.game_name(self) -> Text? {
  match @place.keeping() {
    :by_name(name) => name
    :by_puzzle => "challenge/{code_of((try @puzzle).recipe)}"
    :not_kept => none
  }
}

// This is none if there's no such place, as when an address has been mistyped.
pub fn Outing.to(place: Place) -> Outing? {
  claim if result is some(outing) { outing.place == place }
  claim if place is :flood(flood) { result?.puzzle == flood_puzzle(flood) }
  claim if place is :daily(_) | :wild(_) and result?.puzzle is some(puzzle) {
    3 <= puzzle.par() <= 4 and puzzle.par_is_fewest()
  }

  match place {
    :lesson(number) => if 1 <= number <= lessons.size { lesson_outing(number) } else { none }
    :flood(flood) => flood_outing(flood)
    :daily(date) => daily_outing(date)
    :wild(number) => if 1 <= number <= wild_ponds { wild_outing(number) } else { none }
    :challenge(code) => challenge_outing(code)
    :workshop => workshop_outing()
  }
}

fn lesson_outing(number: Int) -> Outing {
  lesson = lessons[number - 1]
  Outing {
    place: :lesson(number),
    heading: "Lesson {number} · {chapter_of(lesson).title}",
    title: lesson.title,
    note: lesson.note,
    cheer: lesson.cheer,
    puzzle: lesson.puzzle(),
  }
}

fn flood_outing(flood: Flood) -> Outing {
  advice = if flood.grade.takes_thought {
    "Just taking the biggest drop won’t do."
  } else {
    "Watch the count."
  }

  Outing {
    place: :flood(flood),
    heading: "Flood {flood.number} of {floods_in_a_grade}",
    title: flood.title(),
    note: "It’s raining ducks! Some way of making par leaves fewer ducks with every spell. {advice}",
    puzzle: flood_puzzle(flood),
  }
}

fn daily_outing(date: time.Date) -> Outing {
  claim result.puzzle == wild_puzzle(seed_for(date))

  Outing {
    place: :daily(date),
    heading: "{date}",
    title: "Pond of the Day",
    note: "Every apprentice in the land gets the same pond on the same day. There’s a new one every morning.",
    puzzle: wild_puzzle(seed_for(date)),
  }
}

fn seed_for(date: time.Date) -> Int { (date.year * 100 + date.month) * 100 + date.day }

fn wild_outing(number: Int) -> Outing {
  Outing {
    place: :wild(number),
    heading: "Number {number.with_commas()}",
    title: "A Wild Pond",
    note: "This one isn’t in any book, but it can be done. I’d start with the lily pads that are farthest out.",
    puzzle: wild_puzzle(number),
  }
}

fn challenge_outing(code: Str) -> Outing? {
  Outing {
    place: :challenge(code),
    heading: "Sent by a friend",
    title: "A Challenge",
    note: "Somebody has been casting charms in my pond! Can we work out what they said? There may even be a shorter way.",
    puzzle: try challenge_from(try read_link(code)),
  }
}

fn workshop_outing() -> Outing {
  Outing {
    place: :workshop,
    heading: "Free play",
    title: "The Workshop",
    note: "Nobody’s watching. Set out some ducks and rocks, and cast whatever you like. Any flock we make can be a puzzle for a friend.",
    puzzle: none,
  }
}

// An address names its kind of place by one of these words. If it has several, the first in this
// list decides. So keep the order, and add a new word at the end, or a link that has been shared
// could come to open another pond.
pub type AddressWord = lesson | day | wild | challenge | workshop | flood

// An Href can't take its word from a value, so outing.tests checks that each of these reads back.
pub fn Place.address(self) -> Href {
  match self {
    :lesson(number) => "?lesson={number}"
    :daily(date) => "?day={date}"
    :wild(number) => "?wild={number}"
    :challenge(code) => "?challenge={code}"
    :workshop => "?workshop=open"
    :flood(flood) => "?flood={flood.name()}"
  }
}

// This is none if the value can't be read. Whether there's such a place is for `Outing.to` to say.
pub fn Place.from_address(word: AddressWord, value: Str) -> Place? {
  match word {
    :lesson => :lesson(try value.to_int())
    :day => :daily(try time.Date.parse(value))
    :wild => :wild(try value.to_int())
    :challenge => :challenge(value)
    :workshop => :workshop
    :flood => :flood(try Flood.from_name(value))
  }
}

// Where to go once this pond is solved.
pub fn Place.next(self, progress: Progress) -> Place? {
  match self {
    :lesson(number) => if number < lessons.size { :lesson(number + 1) } else { :wild(1) }
    :flood(flood) => :flood(try next_unsolved(flood, progress))
    :daily(_) | :challenge(_) | :workshop => none
    :wild(number) => :wild(number % wild_ponds + 1)
  }
}

// The name that this pond's stars are saved under, if they're saved. Browsers hold these names
// already, so one that changes loses its stars. old_saves.tests pins them.
pub fn Place.record_name(self) -> Text? {
  claim if result is not none { self is :lesson(_) | :flood(_) | :daily(_) }

  match self {
    :lesson(number) => lessons.get(number - 1)?.title
    :flood(flood) => flood.record_name()
    :daily(date) => "{date}"
    :wild(_) | :challenge(_) | :workshop => none
  }
}

// Two seeds can still happen to give the same pond, which is rare.
pub proof fn each_day_is_its_own(day: time.Date, other: time.Date) {
  require day != other
  claim seed_for(day) != seed_for(other)
  claim Place.daily(day).record_name() != Place.daily(other).record_name()
}

// No other pond's stars are saved under a flood's name.
pub proof fn each_flood_has_its_own_stars(flood: Flood, other: Place) {
  require other != :flood(flood)
  claim Place.flood(flood).record_name() == flood.record_name()
  claim other.record_name() != flood.record_name()
}

// Two ponds never share a saved game, unless they're both challenges.
pub proof fn each_game_has_its_own_name(one: Outing, other: Outing) {
  require one.place != other.place
  require one.place is not :challenge(_) or other.place is not :challenge(_)
  claim one.game_name() != other.game_name()
}
