import ./rules/charm { Syllable }
import ./rules/link { link_for }

// The lessons that take one spell or two, where random moves often win.
type ShortLesson = Int where 1 <= it <= 3
type Slot = Int where 0 <= it < 2
type Move = say(Slot, Syllable) | follow_recipe | follow_hint | undo | restart

fn game_at(lesson: Int) -> Game { Game(Outing.to(:lesson(lesson)) else panic("it's a lesson")) }

test "the stars agree with a plain count of spells and hints" (
  lesson: ShortLesson,
  moves: List<Move>,
) {
  var game = game_at(lesson)
  puzzle = game.outing.puzzle else panic("a lesson has a puzzle")
  var spells = 0, was_helped = false, has_won = false
  for move in moves {
    match move {
      :say(slot, syllable) => if not has_won { spells += Int(game.cast(Change { slot, syllable })) }
      :follow_recipe => if not has_won and puzzle.recipe.changes().get(spells) is some(change) {
        spells += Int(game.cast(change))
      }
      :follow_hint => {
        was_helped = was_helped or not has_won
        if game.take_hint() is some(:make(change)) { spells += Int(game.cast(change)) }
      }
      :undo => if spells > 0 {
        spells -= 1
        game.rewind(spells)
      }
      :restart => {
        (spells, was_helped) = (0, was_helped and not has_won)
        game.restart()
      }
    }

    has_won = game.series.now().flock.list() == puzzle.target().list()
    earned = 3 - Int(spells > puzzle.par()) - Int(was_helped)
    expect (game.stars() else 0) == if has_won { earned } else { 0 }
  }
}

test "the workshop has no hints and no stars" {
  var game = Game(Outing.to(:workshop) else panic("there's a workshop"))
  game.set_out(game_at(1).outing.puzzle?.recipe else panic("a lesson has a puzzle"))
  expect game.take_hint() is none and not game.had_hint and game.stars() is none
}

test "only the workshop's charm can be whispered" {
  place = each(Place.workshop, Place.lesson(2), Place.wild(1), Place.challenge("b..55.351.0718"))
  before = Game(Outing.to(place) else panic("it's a pond"))
  var game = copy before
  expect game.whisper(Change { slot: 0, syllable: :noo }) == (place == :workshop)
  expect (game == before) == (place != :workshop)
}

type WorkshopSlot = Int where 0 <= it < 3
type WorkshopMove = whisper(WorkshopSlot, Syllable) | cast(WorkshopSlot, Syllable) | undo

test "however whispers and spells are mixed, a friend can make the flock by the same spells" (
  moves: List<WorkshopMove>,
) {
  var game = Game(Outing.to(:workshop) else panic("there's a workshop"))
  var opening: List<Syllable> = [:wad, :eek, :noo], spells = List<Change>()
  for move in moves {
    match move {
      :whisper(slot, syllable) => {
        _ = game.whisper(Change { slot, syllable })
        if spells.is_empty() { opening[slot] = syllable }
      }
      :cast(slot, syllable) => {
        change = Change { slot, syllable }
        if spells.size < 8 and game.cast(change) { spells.push(change) }
      }
      :undo => if spells.pop() is not none { game.rewind(spells.size) }
    }
  }

  link = Outing.to(:challenge(link_for(game.series)))
  ducks = game.series.now().flock
  expect (link is none) == (ducks.is_empty() or ducks == game.series.steps[0].flock)
  var friend = Game(link else return)
  expect friend.series.now().charm == opening
  for change in spells { expect friend.cast(change) }
  expect friend.is_solved() and friend.series.now().flock == ducks
  for syllable in Syllable.all {
    expect friend.series.vocabulary.has(syllable)
      == (opening.has(syllable) or spells.any(change => change.syllable == syllable))
  }
}
