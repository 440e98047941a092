// Keeps the game at the pond that the page's address names, so that links, Back and reloads work.
import router
import widgets/toasts
import ../outing { Outing, Place }
import ./play
import ./progress

pub fn follow_address() {
  place = place_in_address() else return resume_lessons()
  if Outing.to(place) is some(outing) { return play.begin(outing) }
  toasts.show("That link doesn’t lead to a pond. Perhaps part of it is missing.", kind: :warning)
  resume_lessons()
}

fn resume_lessons() {
  router.replace(Place.lesson(progress.next_lesson()).address())
}

fn place_in_address() -> Place? {
  if router.query("lesson") is some(number) { return :lesson(number.to_int() else 0) }
  none
}
