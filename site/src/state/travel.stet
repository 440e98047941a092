// Keeps the game at the pond that the page's address names, so that links, Back and reloads work.
import router
import time
import widgets/toasts
import ../floods/flood { Flood }
import ../outing { Outing, Place }
import ./play
import ./progress
import ./workshop

pub fn follow_address() {
  if outing_in_address() is some(outing) {
    play.begin(outing)
    if outing.place == :workshop { workshop.open() }
    return
  }

  if ["lesson", "day", "wild", "challenge", "flood"].any(name => router.query(name) is not none) {
    toasts.show("That link doesn’t lead to a pond. Perhaps part of it is missing.", kind: :warning)
  }

  router.replace(Place.lesson(progress.next_lesson()).address())
}

fn outing_in_address() -> Outing? {
  if router.query("lesson") is some(number) { return Outing.to(:lesson(try number.to_int())) }
  if router.query("day") is some(date) { return Outing.to(:daily(try time.Date.parse(date))) }
  if router.query("wild") is some(number) { return Outing.to(:wild(try number.to_int())) }
  if router.query("challenge") is some(code) { return Outing.to(:challenge(code)) }
  if router.query("workshop") is not none { return Outing.to(:workshop) }
  if router.query("flood") is some(name) { return Outing.to(:flood(try Flood.from_name(name))) }
  none
}

// The day changes at the player's own midnight.
pub fn today() -> time.Date { time.date(Clock.now() + 1m * Window.utc_offset_minutes()) }
