// Every way that a pond comes to be opened: by its address, by Back or Forward, or by "Play on".
// The tasks here start with the page.
import browser
import router
import widgets/toasts
import ../outing { AddressWord, Outing, Place }
import ./dialogs
import ./play
import ./progress
import ./workshop

// The pond opens as it was last left, in this page or another.
fn open(outing: Outing) {
  play.begin(outing)
  if outing.place == :workshop { workshop.open() }
}

// This covers the first load, a link, and Back or Forward to another address.
task follow_address {
  restart on router.url

  if word_in_address() is some((word, value)) {
    if Place.from_address(word, value) is some(place) and Outing.to(place) is some(outing) {
      open(outing)
      return
    }

    toasts.show("That link doesn’t lead to a pond. Perhaps part of it is missing.", kind: :warning)
  }

  router.replace(Place.lesson(progress.next_lesson()).address())
}

fn word_in_address() -> (AddressWord, Text)? {
  for word in AddressWord.all {
    if router.query(word.name) is some(value) { return (word, value) }
  }

  none
}

// Back or Forward may wake this page from the browser's cache, or jump to the address that it has
// already. Then the address doesn't change, but the game may have gone on in another page.
task follow_history {
  window.on_pageshow(event => if event.persisted { come_back() })
  window.on_popstate(_ => come_back())
}

// A puzzle is shown as a reload would show it. The workshop follows other pages by itself.
fn come_back() {
  if play.puzzle is none { return }
  open(play.outing)
  dialogs.close()
}

// A link to the pond that's open goes nowhere, and there'd be nothing to play on a solved one.
pub fn reopen_if_solved(place: Place) {
  if play.outing.place == place and play.is_solved { open(play.outing) }
}
