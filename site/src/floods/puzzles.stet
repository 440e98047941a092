// The 300 floods. Each grade's file has a line for each, which is the code of a way to make par.
//
// People share a flood by its address, and its stars are saved by its number, so no line may be
// changed or moved. pinned_puzzles.tests pins them.
import ../rules/charm { straight }
import ../rules/code { read_code }
import ../rules/puzzle { Puzzle }
import ../rules/series { Series }
import ./flood { Flood, Grade }

const drizzles: Str = embed "drizzle.txt"
const downpours: Str = embed "downpour.txt"
const deluges: Str = embed "deluge.txt"

table codes_for(grade: Grade) -> Str {
  :drizzle  => drizzles
  :downpour => downpours
  :deluge   => deluges
}

pub fn flood_puzzle(flood: Flood) -> Puzzle {
  written = read_code(codes_for(flood.grade).lines()[flood.number - 1])
    else panic("a flood's line is a code")

  // A code allows all nine syllables, and a flood offers only the straight ones.
  var recipe = Series(written.pond, straight, written.steps[0].charm, written.steps[0].flock)
  if not recipe.cast_all(written.changes()) { panic("a flood's spells are legal") }
  Puzzle.of(recipe) else panic("a flood ends with a new flock")
}
