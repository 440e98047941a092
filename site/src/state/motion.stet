// The cast that's playing out on the pond. It's only for show: the game has already moved on, so
// cutting it short loses nothing.
import ../paint/casting { Casting }
import ../rules/outcome { Outcome }

pub const cast_length = 1300ms

pub var casting: Casting? = none

pub fn prefers_stillness() -> Bool { Window.matches_media("(prefers-reduced-motion: reduce)") }

pub fn show(outcome: Outcome) {
  if not prefers_stillness() { play_out(outcome) }
}

pub fn cut_short() {
  play_out.stop()
  @casting = none
}

action play_out(outcome: Outcome) {
  restart if running

  @casting = Casting { outcome }
  start = await Window.next_frame()
  loop {
    progress = (await Window.next_frame() - start) / F64(cast_length.ms())
    if progress >= 1.0 { break }
    if edit @casting is some(shown) { shown.progress = progress }
  }

  @casting = none
}
