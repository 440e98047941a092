// The workshop's ways of setting out a pond. Each gives a series in which nothing has been cast.
import ./charm { Change, Syllable, changed, longest_charm, shortest_charm }
import ./pond { Pond, Side }
import ./series { Series }
import ./squares { Square, Squares }

pub type Piece = duck | rock
pub type Length = Int where shortest_charm <= it <= longest_charm

const opening: List<Syllable> = [:wad, :eek, :noo, :sop, :quack]

pub fn lone_duck(side: Side, length: Length) -> Series {
  var ducks = Squares()
  ducks.toggle(side / 2, side / 2)
  Series(Pond(side), Syllable.all, opening[..length].list(), ducks)
}

// Puts the piece on the square in place of whatever is there, or takes it off if it's there
// already.
pub fn with_piece(series: Series, piece: Piece, square: Square) -> Series {
  require series.pond.contains(square.x, square.y)
  claim result.spells() == 0 and result.pond.side == series.pond.side
  claim result.now().charm == series.steps[0].charm and result.vocabulary == series.vocabulary
  claim every x: Int, y: Int {
    was = piece_at(series, x, y)
    piece_at(result, x, y)
      == if x != square.x or y != square.y {
        was
      } else if was == piece {
        none
      } else {
        some(piece)
      }
  }

  var pond = series.pond, ducks = series.steps[0].flock
  if piece == :rock or pond.is_rock(square.x, square.y) { pond.toggle_rock(square.x, square.y) }
  if piece == :duck { ducks.toggle(square.x, square.y) }
  Series(pond, series.vocabulary, series.steps[0].charm, ducks)
}

spec fn piece_at(series: Series, x: Int, y: Int) -> Piece? {
  if series.pond.is_rock(x, y) {
    :rock
  } else if series.steps[0].flock.has(x, y) {
    :duck
  } else {
    none
  }
}

// Changes one syllable of the charm without casting it. This is none if that isn't a legal change,
// or once a spell has been cast, since the next spell has to differ from that one by one syllable.
pub fn with_whisper(series: Series, change: Change) -> Series? {
  spec before = series.now().charm
  claim (result is not none)
    == (series.spells() == 0
      and series.vocabulary.has(change.syllable)
      and 0 <= change.slot < before.size
      and before[change.slot] != change.syllable)
  claim if result is some(whispered) {
    whispered.spells() == 0
      and whispered.vocabulary == series.vocabulary
      and whispered.now().charm.size == before.size
      and every slot, syllable in whispered.now().charm {
        syllable == if slot == change.slot { change.syllable } else { before[slot] }
      }
  }

  if series.spells() > 0 or not series.vocabulary.has(change.syllable) { return none }
  charm = try changed(series.now().charm, change)
  Series(series.pond, series.vocabulary, charm, series.now().flock)
}

// The length that the charm has already keeps it, and any other brings the usual one.
pub fn with_length(series: Series, length: Length) -> Series {
  claim result.spells() == 0 and result.now().charm.size == length
  claim result.now().charm
    == if series.steps[0].charm.size == length {
      series.steps[0].charm[..]
    } else {
      opening[..length]
    }

  claim every x: Int, y: Int { piece_at(result, x, y) == piece_at(series, x, y) }

  start = series.steps[0]
  charm = if start.charm.size == length { start.charm[..] } else { opening[..length] }
  Series(series.pond, series.vocabulary, charm.list(), start.flock)
}

// The pond grows or shrinks around its middle, and loses whatever no longer fits.
pub fn with_side(series: Series, side: Side) -> Series {
  claim result.spells() == 0 and result.now().charm == series.steps[0].charm

  margin = (side - series.pond.side) / 2
  var resized = Series(Pond(side), series.vocabulary, series.steps[0].charm, Squares())
  for (piece, squares) in [
    (Piece.rock, series.pond.rocks()),
    (Piece.duck, series.steps[0].flock.list()),
  ] {
    for square in squares {
      moved = Square { x: square.x + margin, y: square.y + margin }
      if resized.pond.contains(moved.x, moved.y) { resized = with_piece(resized, piece, moved) }
    }
  }

  resized
}
