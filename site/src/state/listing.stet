// What "Ponds" lists, as things stood when it was opened.
import time
import ../floods/flood { Grade }
import ../lessons/book { lessons }
import ../outing { Place, wild_ponds }
import ./shelf

pub var today = local_date()
pub var wild_number = 1

// Each begun pond, with the turn of its latest move.
pub var begun = Map<Place, Int>()

pub fn refresh() {
  @today = local_date()
  @wild_number = 1 + Random.below(wild_ponds)
  @begun = shelf.begun_among(marked_places(@today))
}

// The ponds that are marked if they're begun.
fn marked_places(day: time.Date) -> List<Place> {
  [Place.daily(day)]
    + List.filled_by(lessons.size, index => Place.lesson(index + 1))
    + Grade.all.flat_map(grade => grade.floods()).map(flood => Place.flood(flood))
}

// The day changes at the player's own midnight.
fn local_date() -> time.Date { time.date(Clock.now() + 1m * Window.utc_offset_minutes()) }
