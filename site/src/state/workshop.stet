// The workshop, where there's no target and the player sets out the pond. Its work is kept in the
// browser, and is the same in every tab.
import storage
import ../rules/arranging { Piece, with_piece }
import ../rules/code { code_of, read_code }
import ../rules/squares { Square }
import ./play

live saved = storage.slot("too-many-ducks.workshop", "", on.outside_change: restore())

// What a click on the pond puts there.
pub var piece = Piece.duck

// The square that the mouse or the arrow keys are pointing at.
var pointed: Square? = none

live is_open = play.outing.place == :workshop

// Moving a rock under spells that have been cast would change what they did.
pub live can_arrange = @is_open and play.series.spells() == 0

pub live can_whisper = @can_arrange and play.next_charm is not none

pub live can_put_back = @can_arrange and play.series != play.handiwork

pub live cursor: Square? = if @can_arrange
    and @pointed is some(square)
    and play.series.pond.contains(square.x, square.y) {
  square
} else {
  none
}

task save {
  run while @is_open
  restart on play.series

  // Saving a pond that just came from another tab could undo that tab's next move.
  code = code_of(play.series)
  if code != @saved.value { @saved.set(code) }
}

// This does nothing at any other pond.
pub fn restore() {
  if @is_open and read_code(@saved.value) is some(series) {
    play.set_out(series)
    play.keep_as_handiwork()
  }
}

pub fn put_back() { play.set_out(play.handiwork) }

// A whisper disables Whisper, Cast and "Put it back". If that leaves nothing with the focus, it
// goes to where the next change begins.
pub action whisper() {
  restart if running

  if not play.whisper() { return }
  await next_draw()
  if not Window.find("a, button:enabled", "id").any(((_, has_focus)) => has_focus) {
    Window.focus("tile-{play.slot}")
  }
}

pub fn choose_piece(chosen: Piece) { @piece = chosen }

pub fn point_at(square: Square?) { @pointed = square }

// The first press of an arrow key only shows the cursor, in the middle of the pond.
pub fn move_cursor(dx: Int, dy: Int) {
  last = play.series.pond.side - 1
  @pointed = if @cursor is some(from) {
    Square { x: (from.x + dx).clamp(0, last), y: (from.y + dy).clamp(0, last) }
  } else {
    Square { x: last / 2, y: last / 2 }
  }
}

pub fn place_piece() {
  square = @cursor else return
  play.set_out(with_piece(play.series, @piece, square))
  play.keep_as_handiwork()
}
