// The workshop, where there's no target and the player sets out the pond. Its work is kept in the
// browser, and is the same in every tab.
import storage
import ../rules/arranging { Length, Piece, lone_duck, with_length, with_piece, with_side }
import ../rules/code { code_of, read_code }
import ../rules/pond { Side }
import ../rules/series { Series }
import ../rules/squares { Square }
import ./play

// The moves that only the workshop has. Casting, Undo and Restart are the same on every pond.
pub type Move =
  | load(Series)
  | place(Square)
  | whisper
  | resize(Side)
  | set_length(Length)
  | erase
  | put_back

// What "Put it back" restores. It's the pond as it stood after the latest spell, or the latest move
// that `is_handiwork`. So every other move can be taken back, and so can Undo and Restart.
var handiwork: Series? = none

table is_handiwork(move: Move) -> Bool {
  :load(_) or :place(_) or :whisper                   => true
  :resize(_) or :set_length(_) or :erase or :put_back => false
}

live saved = storage.slot("too-many-ducks.workshop", "", on.outside_change: follow_other_tab())

// What a click on the pond puts there.
pub var piece = Piece.duck

// The square that the mouse or the arrow keys are pointing at.
var pointed: Square? = none

live is_open = play.outing.place == :workshop

// Moving a rock under spells that have been cast would change what they did.
pub live can_arrange = @is_open and play.series.spells() == 0

pub live can_whisper = @can_arrange and play.next_charm is not none

pub live can_put_back = @can_arrange and @handiwork != play.series

pub live cursor: Square? = if @can_arrange
    and @pointed is some(square)
    and play.series.pond.contains(square.x, square.y) {
  square
} else {
  none
}

task save {
  run while @is_open
  restart on play.series

  // Saving a pond that just came from another tab could undo that tab's next move.
  code = code_of(play.series)
  if code != @saved.value { @saved.set(code) }
}

// If no saved pond can be read, the workshop keeps the one duck that it begins with.
pub fn open() { make(:load(read_code(@saved.value) else play.series)) }

fn follow_other_tab() {
  if @is_open and read_code(@saved.value) is some(series) { make(:load(series)) }
}

pub fn make(move: Move) {
  series = play.series
  match move {
    :load(loaded) => play.set_out(loaded)
    :place(square) => play.set_out(with_piece(series, @piece, square))
    :whisper => if not play.whisper() { return }
    :resize(side) => play.set_out(with_side(series, side))
    :set_length(length) => play.set_out(with_length(series, length))
    :erase => play.set_out(lone_duck(series.pond.side, series.now().charm.size))
    :put_back => play.set_out(@handiwork else panic("the workshop has been opened"))
  }

  if is_handiwork(move) { @handiwork = play.series }
}

// play.cast calls this, on any pond.
pub fn note_spell() {
  if @is_open { @handiwork = play.series }
}

// A whisper disables Whisper, Cast and "Put it back". If that leaves nothing with the focus, it
// goes to where the next change begins.
pub action whisper() {
  restart if running

  if not @can_whisper { return }
  make(:whisper)
  await next_draw()
  if not Window.find("a, button:enabled", "id").any(((_, has_focus)) => has_focus) {
    Window.focus("tile-{play.slot}")
  }
}

pub fn choose_piece(chosen: Piece) { @piece = chosen }

pub fn point_at(square: Square?) { @pointed = square }

// The first press of an arrow key only shows the cursor, in the middle of the pond.
pub fn move_cursor(dx: Int, dy: Int) {
  last = play.series.pond.side - 1
  @pointed = if @cursor is some(from) {
    Square { x: (from.x + dx).clamp(0, last), y: (from.y + dy).clamp(0, last) }
  } else {
    Square { x: last / 2, y: last / 2 }
  }
}

pub fn place_piece() {
  if @cursor is some(square) { make(:place(square)) }
}
