// Keeps the game at the pond that the page's address names, so that links, Back and reloads work.
import router
import time
import widgets/toasts
import ../outing { AddressWord, Outing, Place }
import ./play
import ./progress
import ./workshop

pub fn follow_address() {
  if word_in_address() is some((word, value)) {
    if Place.from_address(word, value) is some(place) and Outing.to(place) is some(outing) {
      open(outing)
      return
    }

    toasts.show("That link doesn’t lead to a pond. Perhaps part of it is missing.", kind: :warning)
  }

  router.replace(Place.lesson(progress.next_lesson()).address())
}

fn word_in_address() -> (AddressWord, Text)? {
  for word in AddressWord.all {
    if router.query(word.name) is some(value) { return (word, value) }
  }

  none
}

fn open(outing: Outing) {
  play.begin(outing)
  if outing.place == :workshop { workshop.open() }
}

// The day changes at the player's own midnight.
pub fn today() -> time.Date { time.date(Clock.now() + 1m * Window.utc_offset_minutes()) }
