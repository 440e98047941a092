// The steps that a player takes, for the page tests.
import test_tabs { BrowserTab, css }
import ../../floods/flood { Grade }
import ../../outing { Outing, Place }
import ../../paint/layout { Layout }
import ../../rules/charm { Change, Syllable }
import ../../rules/squares { Square }
import ../../state/keys { key_for }

// `place` counts from 1, as it does on the page.
pub fn pick(tab: BrowserTab, place: Int, syllable: Syllable) {
  tab.click(css(".tile:nth-child({place})"))
  tab.click("Say {syllable.name}, {syllable.heading}")
}

pub fn cast(tab: BrowserTab, place: Int, syllable: Syllable) {
  pick(tab, place, syllable)
  tab.click("Cast")
}

pub fn whisper(tab: BrowserTab, place: Int, syllable: Syllable) {
  pick(tab, place, syllable)
  tab.click("Whisper")
}

// The keys are separated by spaces, as in "1 w f" or "up up space".
pub fn press_keys(tab: BrowserTab, keys: Str) {
  for key in keys.words() { tab.press(key) }
}

pub fn cast_by_keys(tab: BrowserTab, change: Change) {
  press_keys(tab, "{change.slot + 1} {key_for(change.syllable)} f")
}

// The changes that solve this pond in par.
pub fn solution(place: Place) -> List<Change> {
  Outing.to(place)?.puzzle?.recipe.changes() else panic("there's a puzzle there")
}

pub fn cast_all(tab: BrowserTab, changes: [Change]) {
  for change in changes { cast(tab, change.slot + 1, change.syllable) }
}

pub fn follow_hints(tab: BrowserTab) {
  tab.set_reduced_motion(true)
  while tab.is_visible("Hint") {
    tab.click("Hint")
    tab.click("Cast")
  }
}

// Unlike `tab.visit`, this doesn't load the page again.
pub fn choose_pond(tab: BrowserTab, title: Str) {
  tab.click("Ponds")
  tab.click(css(".title", text: title))
}

pub fn choose_grade(tab: BrowserTab, grade: Grade) { tab.click(css("#grade-{grade.name}")) }

// Presses keys with the focus on the workshop's pond, where the arrows move the cursor.
pub fn steer(tab: BrowserTab, keys: Str) {
  for key in keys.words() { tab.press_in(css(".placer"), key) }
}

// This is for a workshop that's 7 by 7.
pub fn click_square(tab: BrowserTab, x: Int, y: Int) {
  at = Layout { side: 7 }.center(Square { x, y })
  pixel = tab.bounding_box(css("#pond")).width / 1000.0
  tab.point_at(css(".stage"), at.x * pixel, at.y * pixel)
  tab.pointer_down()
  tab.pointer_up()
}

pub fn copy_code(tab: BrowserTab) -> Text {
  tab.click("Copy the link")
  (_, code) = (tab.copied() else "").cut_text("?challenge=")
  code else panic("a challenge's link was copied")
}
