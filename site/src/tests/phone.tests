// The page fits a phone, and a finger can play it.
import test_tabs { css, wait }
import ./helpers/opening { Screen, open_on }
import ./helpers/reading { charms_cast, tally }

with test_tabs

const phone = Screen { width: 360, height: 680, is_touch: true }

test "the pond and the whole charm fit a phone's screen together" {
  tab = open_on(phone, each("/?lesson=1", "/?lesson=24", "/?flood=deluge-100", "/?workshop=open"))
  tab.tap("Say eek, right")
  expect not tab.overflows_horizontally(css("html"))
  (pond, charm) = (tab.bounding_box(css("#pond")), tab.bounding_box(css(".charm")))
  expect pond.width >= 320.0 and charm.y + charm.height - pond.y <= 680.0
}

test "a finger can place a duck and cast, and leaves no forecast behind" {
  tab = open_on(phone, "/?workshop=open")
  tab.finger_down(css(".placer"), 100.0, 100.0)
  tab.finger_up()
  expect tally(tab) == "2 ducks"
  tab.tap("Say sop, down")
  tab.tap("Cast")
  wait(2s)
  expect charms_cast(tab) == ["wad-eek-noo", "sop-eek-noo"] and tally(tab) == "6 ducks"
}

test "Whisper fits beside the syllables on a phone, and a finger can press it" {
  tab = open_on(phone, "/?workshop=open")
  width = each(360, 390)
  tab.resize(width, 680)
  tab.tap("Say sop, down")
  (button, compass) = (tab.bounding_box("Whisper"), tab.bounding_box(css(".compass")))
  expect button.x >= compass.x + compass.width and button.x + button.width <= F64(width)
  expect button.height >= 44.0
  expect [css("html"), css(".whisper")].all(box => not tab.overflows_horizontally(box))
  tab.tap("Whisper")
  expect charms_cast(tab) == ["sop-eek-noo"] and tally(tab) == "1 duck"
}

test "Ponds, and a grade's floods, fit a phone with no sideways scrolling" {
  tab = open_on(phone, "/?flood=downpour-100")
  tab.resize(each(360, 390), 680)
  tab.tap("Ponds")
  for shown in [".grades", ".floods"] {
    if shown == ".floods" { tab.tap(css("#grade-downpour")) }
    (sheet, ponds) = (tab.bounding_box(css("dialog")), tab.bounding_box(css(shown)))
    expect sheet.x >= 0.0 and ponds.x + ponds.width <= sheet.x + sheet.width <= 390.0
    expect [css("html"), css("dialog"), css(shown)].all(box => not tab.overflows_horizontally(box))
  }

  // The list opens at the flood that's being played, and the way back is still on the screen.
  (back, last) = (tab.bounding_box("All ponds"), tab.bounding_box(css(".floods a:last-child")))
  expect back.y >= 0.0 and last.y + last.height <= 680.0
}
