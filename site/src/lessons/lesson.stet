// A puzzle that was made by hand, and the notation that it's written in.
import ../rules/charm { Charm, Syllable, change_between, straight }
import ../rules/pond { Pond, Side }
import ../rules/puzzle { Puzzle }
import ../rules/series { Series }
import ../rules/squares { Squares }

// What the apprentice says when a pond is solved.
pub const usual_cheer = "That’s the flock! Quick, nobody say anything."

pub data Lesson {
  // Players' stars are saved under this, so a lesson that's renamed loses them.
  title: Text,
  note: Text,
  cheer: Text = usual_cheer,
  vocabulary: List<Syllable> = straight,
  // The charm that was last said, and then the charms of a shortest solution.
  charms: Text,
  // The pond at the start, in which `.` is water, `D` is a duck and `#` is a rock.
  map: Text,
}

pub data Chapter { title: Text, lessons: List<Lesson> }

// The tests build every lesson's puzzle, so a slip in the notation can't reach a player.
pub fn Lesson.puzzle(self) -> Puzzle {
  charms = @charms.split(' ').list().map(read_charm)
  (pond, ducks) = read_map(@map)
  var recipe = Series(pond, @vocabulary, charms[0], ducks)
  for charm in charms[1..] {
    was_cast = recipe.cast(change_between(recipe.now().charm, charm))
    if not was_cast or recipe.now().charm != charm { panic("a lesson's charms are a legal series") }
  }

  Puzzle.of(recipe) else panic("a lesson ends with a new flock")
}

fn read_charm(spelling: Str) -> Charm {
  Charm.of(spelling.split('-').list().filter_map(name => Syllable.from_name(name)))
    else panic("a lesson's charm has 2 to 5 syllables")
}

fn read_map(map: Str) -> (Pond, Squares) {
  rows = map.lines()
  var pond = Pond(Side.of(rows.size) else panic("a lesson's map fits the grid"))
  var ducks = Squares()
  for y, row in rows {
    for x, mark in row.bytes {
      if mark == '#' { pond.toggle_rock(x, y) }
      if mark == 'D' { ducks.toggle(x, y) }
    }
  }

  (pond, ducks)
}
